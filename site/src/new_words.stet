// Rule 7 on the page: nobody saves over a colleague's new words, or vouches for them, unseen. The
// workbench and "Correct the original" both use this.
//
// A form's box is in one of two states, and that decides what a colleague's save leads to.
//
// - While it's *untouched*, Stet's form puts the new words in the box. That's an `Arrival`. Stet
//   stops no press for it, so this stops the next "It's still right".
// - Once it has its user's *own* words, those stay. That's a `Clash`. Stet stops the next press,
//   and asks whose words to keep, in a question that new_words.css rewords. It may not stop one for
//   a change back to earlier words, so this does.
//
// Either way, a notice under the box has the new words whole and marked. Typing makes the box their
// own, and it's untouched again whenever it has just the saved words, as after "Use theirs".
import calls { Edit }
import unicode
import ../../src/chain { Words }
import ../../src/language { Language }
import ../../src/phrases { Details }
import ./words { Difference, WhatChanged }

// ## What a form remembers

// Each case has the saved words that were last in the box.
type BoxState = untouched(Text) | own(Text)

// The box went from `before` to `after`. Here and in a Clash, `is_stop_due` says that `take_stop`
// has yet to stop a press for it.
data Arrival { before: Text, after: Text, is_stop_due: Bool }

// Their own words were made from `begun_from`. The latest save changed `replaced` to `after`.
data Clash { begun_from: Text, replaced: Text, after: Text, is_stop_due: Bool }

// `saved` is the version's words, and `earlier` has the others that it's had while the form was
// open.
data Watch {
  box: BoxState,
  saved: Text,
  earlier: Set<Text> = Set(),
  last_arrival: Arrival? = none,
  last_clash: Clash? = none,
}

fn Watch.last_in_box(self) -> Text {
  match @box {
    :untouched(words) | :own(words) => words
  }
}

// Every save is a clash until its words enter the box, since someone may begin to type before then.
fn Watch.note_save(edit self, saved: Str) {
  if saved == @saved { return }
  @last_clash = Clash {
    begun_from: @last_in_box(),
    replaced: @saved,
    after: saved,
    is_stop_due: @earlier.has(saved),  // Stet stops a press for any other change.
  }

  @earlier.add(replace(edit @saved, saved))
}

fn Watch.note_box(edit self, typed: Str) {
  match copy @box {
    // Stet only puts new words in the box after the draw that shows them, so this isn't typing.
    :untouched(words) if typed == words => {}
    :untouched(words) if typed == @saved => @note_arrival(words)
    :untouched(words) => @box = :own(words)
    :own(_) if typed == @saved => {
      @box = :untouched(@saved)
      if edit @last_clash is some(clash) { clash.is_stop_due = false }
    }
    :own(_) => {}
  }
}

// Several saves before a press are shown as one change, and stop it once.
fn Watch.note_arrival(edit self, replaced: Str) {
  before: Text = if @last_arrival is some(it) and it.is_stop_due { it.before } else { replaced }
  @last_arrival = Arrival { before, after: @saved, is_stop_due: true }
  @last_clash = none
  @box = :untouched(@saved)
}

// `typed` is what's in the box, and `saved` is the version's words as they stand.
pub helper watch_words(typed: Str, saved: Str) {
  var watch = Watch { box: :untouched(saved), saved }

  // A task may see only the last of several changes, so this compares, and doesn't count them.
  task follow {
    restart on typed, saved

    @watch.note_save(saved)
    @watch.note_box(typed)
  }

  // Their own save can come back as new words before its reply does, and that's no clash. To know
  // it, this tidies what's typed as the server does.
  pub live clash = if unicode.nfc(unicode.trim(typed)) == saved { none } else { @watch.last_clash }

  // An arrival is shown only until a later save replaces its words.
  pub live arrival = if @watch.last_arrival?.after == saved { @watch.last_arrival } else { none }

  // Once any words have arrived, a check goes in the history even if it changes nothing.
  pub live has_had_arrival = @watch.last_arrival is not none
  pub live is_changed_back = @watch.last_clash?.is_stop_due == true

  // Call this at each press, and then stop that press if it says so. It gives each stop just once.
  pub fn take_stop(is_check: Bool) -> Stop? {
    if is_check and edit @watch.last_arrival is some(it) and it.is_stop_due {
      it.is_stop_due = false
      return :arrival
    }

    if edit @watch.last_clash is some(it) and it.is_stop_due {
      it.is_stop_due = false
      if @clash is not none { return :change_back }
    }

    none
  }
}

// ## Stopping one press

pub table Stop | advice: Str {
  arrival      | "Read the new words in the box, and press again if they're right."
  change_back  | "Read what was changed, and press again to save yours."
}

// Pass `form` to one of these, only so that it's read. Stet may have a stop of its own due for the
// same words, and spends that on the first press that reads an Edit. If that weren't this press,
// one change would stop two. Stet's stop ends the handler, so `take_stop` has to come first.
//
// There's one for each form, since `form` can't be passed to a generic function.
pub fn stop_translation(stop: Stop, _form: Edit<Words?>) { await refuse(stop) }
pub fn stop_correction(stop: Stop, _form: Edit<Details>) { await refuse(stop) }

fn refuse(stop: Stop) {
  await sleep(500ms)  // A form takes no press while it waits, so a double click can't get past.
  fail calls.invalid("Nothing was saved. {stop.advice}")
}

// ## What's shown

// Goes round a box's label, since Stet puts its question just after that, and adds the notice.
pub view WithNewWords(language: Language, news: watch_words?, children: view(), ...div) {
  <div class="watched" class.changed-back={news?.is_changed_back == true} ...>
    children()
    if news is some(heard) { <NewWordsNotice language={language} news={heard}/> }
  </div>
}

view NewWordsNotice(language: Language, news: watch_words) {
  if news.clash is not none or news.arrival is not none {
    <div class="caution" role="alert">
      <strong>"New words were saved in the {language.name} while you had it open."</strong>
      if news.clash is some(clash) {
        <ClashDetails language={language} clash={clash}/>
      } else if news.arrival is some(arrival) {
        <WhatChanged language={language} before={arrival.before} after={arrival.after}/>
      }
    </div>
  }
}

view ClashDetails(language: Language, clash: Clash) {
  <p>"If you keep yours and save, they'll replace these."</p>
  <WhatChanged language={language} before={clash.begun_from} after={clash.after}/>

  // That alone would hide a change which undid an earlier one.
  if clash.replaced != clash.begun_from {
    <p>"There has been more than one save. The latest changed this:"</p>
    <Difference language={language} before={clash.replaced} after={clash.after}/>
  }
}
