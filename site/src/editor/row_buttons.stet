import icons { Icon }
import ../parts/clicks { is_first_click }

pub view RowButtons(name: Str, on.open, on.remove) {
  <span>
    <button class="ghost icon small" aria-label="Edit {name}" on.click={on.open()}>
      <Icon name={icons.pencil}/>
    </button>
    <button
      class="ghost icon small"
      aria-label="Remove {name}"
      on.click={if is_first_click(event) { on.remove() }}
    >
      <Icon name={icons.trash}/>
    </button>
  </span>
}
