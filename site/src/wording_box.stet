// The box in which an original or a translation is written.
import ../../src/language { Language }
import ./arrival { NewWordsNotice, new_words }
import ./words { Wording, direction, has_letters }

// A box can't order each line as `Wording` does, so wherever the two might differ, it has a
// preview.
pub view WordingBox(
  label: Str,
  language: Language,
  typed: Str,
  news: new_words? = none,
  ...textarea,
) {
  figures = typed.lines().filter(it => not it.is_blank() and not has_letters(it))
  may_differ = language.is_right_to_left or figures.any(it => not it.is_ascii())

  <div class="wording-box" class.changed-back={news?.is_changed_back == true}>
    <label>
      {label}
      <textarea
        class="wording"
        class.line-by-line={language.is_right_to_left and not figures.is_empty()}
        lang={language.code}
        dir={direction(language)}
        required
        ...
      ></textarea>
    </label>
    if may_differ and not typed.is_blank() {
      <div class="preview">
        <small class="muted">"Visitors will read it in this order:"</small>
        <Wording language={language} text={typed.trim()}/>
      </div>
    }
    if news is some(heard) { <NewWordsNotice language={language} news={heard}/> }
  </div>
}
