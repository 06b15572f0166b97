// The pictures and words for a status and a topic. A status always has a shape as well as a color.
import icons { Icon }
import ../../share/status { Status }
import ../../src/state { Topic }

pub table status_label(status: Status) -> Literal {
  :current        => "Current"
  :source_changed => "Awaiting another look"
  :waiting        => "Waiting on its source"
  :missing        => "Not translated yet"
  :in_doubt       => "In doubt"
}

pub table status_tone(status: Status) -> Literal {
  :current                    => "success"
  :source_changed or :waiting => "warning"
  :missing                    => "muted"
  :in_doubt                   => "danger"
}

pub view StatusIcon(status: Status) {
  match status {
    :current => <Icon name={icons.circle_check}/>
    :source_changed => <Icon name={icons.triangle_alert}/>
    :waiting => <Icon name={icons.hourglass}/>
    :missing => <Icon name={icons.circle_dashed}/>
    :in_doubt => <Icon name={icons.message_circle_question_mark}/>
  }
}

pub view StatusBadge(status: Status) {
  <span class="badge {status_tone(status)}">
    <StatusIcon status={status}/>{status_label(status)}
  </span>
}

pub view TopicIcon(topic: Topic) {
  <span class="topic">
    match topic {
      :general => <Icon name={icons.info}/>
      :hours => <Icon name={icons.clock}/>
      :food => <Icon name={icons.apple}/>
      :health => <Icon name={icons.stethoscope}/>
      :classes => <Icon name={icons.graduation_cap}/>
      :safety => <Icon name={icons.siren}/>
    }
  </span>
}
