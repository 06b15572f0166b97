// What a coordinator can do to a phrase.
import icons { Icon }
import ../../src/phrases { ShownPhrase }
import ./phrase_forms { CorrectPhraseDialog }

pub view PhraseButtons(phrase: ShownPhrase) {
  var is_correcting = false

  <div class="row">
    <button class="primary" on.click={@is_correcting = true}>
      <Icon name={icons.pencil}/>"Correct the original"
    </button>
  </div>
  if @is_correcting {
    <CorrectPhraseDialog key={phrase.id} phrase={phrase} on.close={@is_correcting = false}/>
  }
}
