// The signs for a card's stage and for a kind of change.
import icons { Icon }
import ../rules/card { Stage }
import ../rules/changes { Kind }

pub view StageIcon(stage: Stage) {
  match stage {
    :untranslated => <Icon name={icons.circle_dashed}/>
    :drafted => <Icon name={icons.pencil_line}/>
    :reviewed => <Icon name={icons.circle_check}/>
    :seen => <Icon name={icons.gamepad_2}/>
  }
}

pub view KindBadge(kind: Kind) {
  <span class="kind" data-kind={kind}>{kind.title}</span>
}
