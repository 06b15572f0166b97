// Words that someone else has saved, and that have entered a translator's untouched form.
import ../../src/language { Language }
import ./words { Difference }

// `is_unread` lasts until they've been asked to read the words.
pub data Arrival { before: Text, after: Text, is_unread: Bool = true }

pub view ArrivalNotice(language: Language, arrival: Arrival) {
  <div class="caution" role="alert">
    <strong>"New words were saved in the {language.name} while you had it open."</strong>
    if arrival.before == arrival.after {
      <p>"It was changed and then changed back, so it reads as it did."</p>
    } else {
      <Difference language={language} before={arrival.before} after={arrival.after}/>
    }
  </div>
}
