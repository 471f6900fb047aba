// The icons and badges that several screens use.
import icons { Icon }
import ../../share/progress { Stage }
import ../../share/question { Kind, Topic }

pub view TopicIcon(topic: Topic) {
  match topic {
    :about_you => <Icon name={icons.user_round}/>
    :family => <Icon name={icons.baby}/>
    :income => <Icon name={icons.briefcase}/>
    :property => <Icon name={icons.house}/>
    :deductions => <Icon name={icons.receipt}/>
    :payments => <Icon name={icons.landmark}/>
    :other => <Icon name={icons.message_circle}/>
  }
}

pub view KindIcon(kind: Kind) {
  match kind {
    :yes_no => <Icon name={icons.toggle_left} class="muted"/>
    :choice => <Icon name={icons.list} class="muted"/>
    :text => <Icon name={icons.pencil_line} class="muted"/>
    :amount => <Icon name={icons.dollar_sign} class="muted"/>
    :date => <Icon name={icons.calendar} class="muted"/>
    :document => <Icon name={icons.paperclip} class="muted"/>
  }
}

pub view StageBadge(stage: Stage) {
  <span class="badge stage {stage.tone}">{stage.title}</span>
}
