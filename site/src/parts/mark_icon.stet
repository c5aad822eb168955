import icons { Icon }
import ../rules/verdict { Mark }

pub view MarkIcon(mark: Mark) {
  <span class="mark-icon {mark.name}" role="img" aria-label={mark.name}>
    match mark {
      :right => <Icon name={icons.check}/>
      :missed => <Icon name={icons.x}/>
      :unmarked => <Icon name={icons.minus}/>
    }
  </span>
}
