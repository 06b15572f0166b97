// The corrections that have flagged a version, with the changed words marked.
import widgets/relative_time { RelativeTime }
import ../../src/changes { Change }
import ./words { WhatChanged }

pub view ChangeList(changes: [Change]) {
  for change in changes key change.language.code {
    <div class="change">
      <p>
        <strong>
          "The {change.language.name} has changed since it was put into {change.awaited_in}"
        </strong>
      </p>
      <WhatChanged language={change.language} before={change.before} after={change.after}/>
      for i, correction in change.corrections key i {
        <div class="note">
          if not correction.note.is_blank() { <p dir="auto">{correction.note}</p> }
          <small class="muted">
            "{correction.author} · " <RelativeTime at={correction.at} is_past={true}/>
          </small>
        </div>
      }
    </div>
  }
}
