// Tells someone in a dialog that the version has been corrected since the wording that they've `seen`.
// Only their press moves `seen` on to the `latest`.
import ../../src/shown { ShownVersion }
import ./words { WhatChanged }

pub view CorrectedNotice(latest: ShownVersion, edit seen: ShownVersion) {
  <div class="caution" role="alert">
    <strong>"The {latest.language.name} was corrected while you had it open."</strong>
    <WhatChanged language={latest.language} before={@seen.text} after={latest.text}/>
    <button type="button" on.click={@seen = latest}>"Go on with the new wording"</button>
  </div>
}
