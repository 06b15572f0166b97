// A phrase's history, for the team.
import avatar { Avatar }
import widgets/relative_time { RelativeTime }
import ../../src/history { ClosedDoubt, Event }
import ./words { Difference, Wording }

pub view HistoryList(phrase_id: Str, on.put_back: Event) {
  live events = Server.history.of_phrase(phrase_id)

  if @events.failure is some(refusal) { <p class="alert danger">{refusal.message}</p> }
  if @events is some(events) {
    <ol>
      for happened in events {
        <EventRow happened={happened} on.put_back={on.put_back(happened)}/>
      }
    </ol>
  }
}

view EventRow(happened: Event, on.put_back) {
  <li>
    <Avatar name={happened.author}/>
    <div>
      <p><strong>{headline(happened)}</strong></p>
      <small class="muted">
        <RelativeTime at={happened.at} is_past={true}/> " · " <span>{provenance(happened)}</span>
      </small>
      match happened.deed {
        :wrote | :doubted => <Wording language={happened.language} text={happened.text}/>
        :corrected(earlier) | :put_back(_, earlier) => <Difference
          language={happened.language}
          before={earlier}
          after={happened.text}
        />
        :checked | :closed(_) => {}
      }
      if not happened.note.is_blank() {
        <blockquote class="note" dir="auto">{happened.note}</blockquote>
      }
      if happened.may_put_back {
        <button
          class="small"
          aria-label="Put this back: {headline(happened)}. {provenance(happened)}"
          on.click={on.put_back()}
        >
          "Put this back"
        </button>
      }
    </div>
  </li>
}

fn headline(happened: Event) -> Text {
  verb: Text = match happened.deed {
    :wrote => "wrote"
    :corrected(_) => "corrected"
    :put_back(number, _) => "put back wording {number} of"
    :checked => "checked"
    :doubted => "doubted"
    :closed(doubt) => return "{happened.author} {closing_phrase(doubt, happened.language.name)}"
  }

  "{happened.author} {verb} the {happened.language.name}"
}

fn closing_phrase(doubt: ClosedDoubt, language: Str) -> Text {
  match doubt.outcome {
    :corrected => "closed {doubt.raiser}'s doubt by correcting the {language}"
    :still_right => "answered {doubt.raiser}'s doubt: the {language} is still right"
    :withdrawn => "withdrew their doubt about the {language}"
    :dismissed => "dismissed {doubt.raiser}'s doubt about the {language}"
  }
}

fn provenance(happened: Event) -> Text {
  if happened.deed is :doubted | :closed(_) { return "A doubt about wording {happened.number}" }
  source = happened.source else return "Wording {happened.number} of the original"
  "Wording {happened.number}, from {source.language_name} wording {source.number}"
}
