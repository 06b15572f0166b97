// What a coordinator can do to a phrase.
import calls { Seen }
import icons { Icon }
import router
import widgets/dialog
import ../../src/doubts
import ../../src/phrases { ShownPhrase }
import ./doubt_list { doubts_about }
import ./original { original_of }
import ./phrase_forms { CorrectPhraseDialog }

pub view PhraseButtons(phrase: ShownPhrase) {
  live decision = calls.deciding_on(phrase.versions)
  live open_doubts = Server.doubts.of_phrase(phrase.id)
  var is_correcting = false

  fn ask_to_delete() {
    detail = "Its translations and its history go too, and can't be brought back."
    if await dialog.confirm(
      "Delete “{phrase.details.title}”?",
      detail: detail,
      accept: "Delete it",
      is_destructive: true,
    ) {
      await Server.phrases.delete(phrase.id, @decision.seen)
      router.replace("/overview")
    }
  }

  fn post_again() {
    // allow(unchecked-edit): The owner's rule goes by what the screen shows at the press.
    await Server.phrases.post_again(phrase.id, Seen.of(phrase.details))
  }

  <div class="row">
    if phrase.is_posted {
      <button class="ghost" on.click={await Server.phrases.take_down(phrase.id)}>
        "Take down"
      </button>
    } else {
      <button class="ghost danger" on.click={await ask_to_delete()}>"Delete"</button>
      <button class="ghost" on.click={await post_again()}>"Post again"</button>
    }
    <button class="primary" on.click={@is_correcting = true}>
      <Icon name={icons.pencil}/>"Correct the original"
    </button>
  </div>
  if @is_correcting {
    <CorrectPhraseDialog
      key={phrase.id}
      phrase={phrase}
      open={doubts_about(original_of(phrase).language, @open_doubts else [])}
      on.close={@is_correcting = false}
    />
  }
}
