// For a button that may take the place of one that has just been pressed, as the next row's Remove
// does, or Next after Check. The rest of a double click lands on it, and isn't meant for it. A
// press by the keyboard has a count of 0.
pub fn is_first_click(click: PointerEvent) -> Bool { click.click_count < 2 }
