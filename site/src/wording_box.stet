// The box in which an original or a translation is written.
import ../../src/language { Language }
import ./new_words { WithNewWords, watch_words }
import ./words { Wording, direction, has_letters }

// A box can't order each line as `Wording` does, so wherever the two might differ, it has a
// preview. If a colleague could save meanwhile, pass `news`, which new_words.stet explains.
pub view WordingBox(
  label: Str,
  language: Language,
  typed: Str,
  news: watch_words? = none,
  ...textarea,
) {
  figures = typed.lines().filter(it => not it.is_blank() and not has_letters(it))
  is_line_by_line = language.is_right_to_left and not figures.is_empty()
  may_differ = language.is_right_to_left or figures.any(it => not it.is_ascii())

  <WithNewWords class="wording-box" language={language} news={news}>
    <label>
      {label}
      <textarea
        class="wording"
        class.line-by-line={is_line_by_line}
        lang={language.code}
        dir={direction(language)}
        required
        ...
      ></textarea>
    </label>
    if may_differ and not typed.is_blank() {
      <div class="preview">
        <small class="muted">"Visitors will read it in this order:"</small>
        <Wording language={language} text={typed.trim()}/>
      </div>
    }
  </WithNewWords>
}
