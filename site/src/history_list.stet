// A phrase's history, for the team.
import avatar { Avatar }
import widgets/relative_time { RelativeTime }
import ../../src/history { Event }
import ./words { Difference, Wording }

pub view HistoryList(phrase_id: Str) {
  live events = Server.history.of_phrase(phrase_id)

  if @events.failure is some(refusal) { <p class="alert danger">{refusal.message}</p> }
  if @events is some(events) {
    <ol>
      for happened in events { <EventRow happened={happened}/> }
    </ol>
  }
}

view EventRow(happened: Event) {
  <li>
    <Avatar name={happened.author}/>
    <div>
      <p><strong>{headline(happened)}</strong></p>
      <small class="muted">
        <RelativeTime at={happened.at} is_past={true}/> " · " <span>{provenance(happened)}</span>
      </small>
      match happened.deed {
        :wrote => <Wording language={happened.language} text={happened.text}/>
        :corrected(earlier) => <Difference
          language={happened.language}
          before={earlier}
          after={happened.text}
        />
        :checked => {}
      }
      if not happened.note.is_blank() {
        <blockquote class="note" dir="auto">{happened.note}</blockquote>
      }
    </div>
  </li>
}

fn headline(happened: Event) -> Text {
  verb = match happened.deed {
    :wrote => "wrote"
    :corrected(_) => "corrected"
    :checked => "checked"
  }

  "{happened.author} {verb} the {happened.language.name}"
}

fn provenance(happened: Event) -> Text {
  source = happened.source else return "Wording {happened.number} of the original"
  "Wording {happened.number}, from {source.language_name} wording {source.number}"
}
