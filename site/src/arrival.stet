// Words that someone else has saved while a form for the same version is open.
import calls
import unicode
import ../../src/language { Language }
import ./words { Difference }

// Words that have entered an untouched box. `is_unread` lasts until its user has been asked to read
// them.
pub data Arrival { before: Text, after: Text, is_unread: Bool = true }

// Words that haven't, since the box has its user's own, which were made from `begun_from`.
// `replaced` differs from that if there has been more than one save since.
pub data Clash { begun_from: Text, replaced: Text, after: Text }

// `typed` is what's in the box, and `saved` is the version's words as they stand.
pub helper new_words(typed: Str, saved: Str) {
  var last_saved: Text = saved
  var last_in_box: Text = saved  // of the saved words
  var is_untouched = true
  var last_clash: Clash? = none
  var earlier = Set<Text>()
  pub var is_changed_back = false
  pub var arrived: Arrival? = none

  // Their own save can come back as new words before its reply does.
  pub live clash = if unicode.nfc(unicode.trim(typed)) == saved { none } else { @last_clash }
  pub live arrival = if @arrived?.after == saved { @arrived } else { none }

  pub fn mark_read() {
    if edit @arrived is some(it) { it.is_unread = false }
  }

  // The form itself stops a press for new words, but may not for a change back to earlier ones.
  // This is true once for each of those.
  pub fn take_change_back() -> Bool { replace(edit @is_changed_back, false) and @clash is not none }

  task follow {
    restart on typed, saved

    if saved != @last_saved {
      @last_clash = Clash { begun_from: @last_in_box, replaced: @last_saved, after: saved }
      @earlier.add(@last_saved)
      (@last_saved, @is_changed_back) = (saved, @earlier.has(saved))
    }

    // An untouched box only gets new words after they've been drawn.
    if @is_untouched and typed == @last_in_box { return }
    if typed != saved {
      @is_untouched = false
      return
    }

    if @is_untouched {
      before = if @arrived is some(it) and it.is_unread { it.before } else { @last_in_box }
      @arrived = Arrival { before, after: saved }
      @last_clash = none
    }

    (@is_untouched, @last_in_box, @is_changed_back) = (true, saved, false)
  }
}

pub const read_change_back = "Read what was changed, and press again to save yours."

pub fn stop_press(advice: Str) {
  await sleep(500ms)  // A form takes no press while it waits, so a double click can't get past.
  fail calls.invalid("Nothing was saved. {advice}")
}

pub view NewWordsNotice(language: Language, news: new_words) {
  if news.clash is not none or news.arrival is not none {
    <div class="caution" role="alert">
      <strong>"New words were saved in the {language.name} while you had it open."</strong>
      if news.clash is some(clash) {
        <ClashDetails language={language} clash={clash}/>
      } else if news.arrival is some(arrival) {
        <Change language={language} before={arrival.before} after={arrival.after}/>
      }
    </div>
  }
}

view ClashDetails(language: Language, clash: Clash) {
  <p>"If you keep yours and save, they'll replace these."</p>
  <Change language={language} before={clash.begun_from} after={clash.after}/>

  // That alone would hide a change which undid an earlier one.
  if clash.replaced != clash.begun_from {
    <p>"There has been more than one save. The latest changed this:"</p>
    <Difference language={language} before={clash.replaced} after={clash.after}/>
  }
}

view Change(language: Language, before: Str, after: Str) {
  if before == after {
    <p>"It was changed and then changed back, so it reads as it did."</p>
  } else {
    <Difference language={language} before={before} after={after}/>
  }
}
