import icons { Icon }

// A double click on Remove would otherwise take the row that moves up into its place too.
pub view RowButtons(name: Str, on.open, on.remove) {
  <span>
    <button class="ghost icon small" aria-label="Edit {name}" on.click={on.open()}>
      <Icon name={icons.pencil}/>
    </button>
    <button
      class="ghost icon small"
      aria-label="Remove {name}"
      on.click={if event.click_count < 2 { on.remove() }}
    >
      <Icon name={icons.trash}/>
    </button>
  </span>
}
