// What the server saves. Rows are held in memory, and each change is synced to a log on disk before
// the reply is sent. rules.stet says how they may change, and access.stet who may see them.
part doubt_rules
part rules
part true_status
part valid
part valid_proofs

import server/members
import server/private_rows { Private, Reader }
import server/saved_state { Tx }
import server/store
import ../share/status { Status }
import ./chain { Basis, Chain, Version, Words, revised, status_is_exact }
import ./language { Language }
import ./roles { Role }
import ./typing { has_ink }

// A form shows the message that follows each `where`.
pub type UserName = Text
  where not it.is_blank() and it.char_count() <= 100, "Enter a name of up to 100 characters."

pub type Title = Text
  where not it.is_blank() and it.char_count() <= 60, "Enter a title of up to 60 characters."

pub type Note = Text where it.char_count() <= 300, "Keep the note to 300 characters."

pub type Reason = Text
  where not it.is_blank() and it.char_count() <= 300, "Enter a reason of up to 300 characters."

// A topic is drawn as a picture, for those who can't read the title.
pub type Topic = general | hours | food | health | classes | safety

// `original` is the language that the coordinator wrote it in. Visitors see it while it's posted.
pub data Phrase { title: Title, topic: Topic, original: Text, is_posted: Bool = true }

// A version as someone saved it. If they put an earlier wording back, `put_back` is its number.
pub data Entry { version: Version, author_id: Text, at: Moment, note: Note, put_back: Int? = none }

// `version` is the one that's doubted, as it stood then. A doubt is open until it has a `closing`.
pub data Doubt {
  version: Version,
  raiser_id: Text,
  at: Moment,
  reason: Reason,
  closing: Closing? = none,
  is_cleared: Bool = false,  // Its raiser has taken its outcome off their desk.
}

pub type Outcome = corrected | still_right | withdrawn | dismissed

// `id` gives its place in the phrase's history. The doubts that one save closes share it.
pub data Closing { id: Text, outcome: Outcome, closer_id: Text, at: Moment, answer: Note }

// A phrase, a language and an id that sorts after earlier ones.
pub type DoubtKey = (Text, Text, Text)

// The owner of every private row, since the whole team shares them.
pub const team = "team"

pub type State {
  // By user id. The team is shown these, and not email addresses.
  pub names: store.Table<Text, UserName> = store.Table(),
  pub languages: store.Table<Text, Language> = store.Table(),        // by code
  pub assignments: store.Table<(Text, Text), ()> = store.Table(),    // by user id and language
  pub phrases: store.Table<Text, Phrase> = store.Table(),            // by id
  pub versions: store.Table<(Text, Text), Version> = store.Table(),  // by phrase and language

  // By phrase, language and an id that sorts after earlier ones.
  pub history: store.Table<(Text, Text, Text), Private<Entry>> = store.Table(),

  pub doubts: store.Table<DoubtKey, Private<Doubt>> = store.Table(),

  // This lets a visitor's query work out a status without looking inside a doubt.
  pub open_doubts: store.Table<DoubtKey, ()> = store.Table(),

  // By user id and language, the source of their latest save on the workbench. The history can't
  // say, since it leaves out some checks, and goes with its phrase.
  pub last_sources: store.Table<(Text, Text), Text> = store.Table(),
}

pub State is store.Tables

pub const database = saved_state.Database<State>.new()

// Users sign in with an email address that they've shown is theirs. Their session is in a cookie.
pub const store_options: saved_state.Options = saved_state.Options {
  members: members.Options {
    token_transport: :cookie,
    names: :confirmed_emails,
    // This lets an admin who leaves be removed by another.
    top_role: Role.admin.rank(),
  },
}

pub fn State.chain(self, phrase_id: Str) -> Chain {
  claim every code: Text {
    result.versions.get(code) == @versions.row((phrase_id, code))
  }

  claim every code: Text { result.doubted.has(code) == @is_doubted(phrase_id, code) }
  claim every code: Text { result.status(code) == @true_status(phrase_id, code) } by {
    chain_gives_true_status(self, phrase_id, result, code)
  }

  var found = Chain { doubted: Set.of(@doubted_languages(phrase_id)) }
  for row in @versions.all().under(phrase_id) {
    invariant every code: Text {
      found.versions.get(code)
        == if _rest.rows_left().has((phrase_id, code)) {
          none
        } else {
          @versions.row((phrase_id, code))
        }
    }

    found.versions[row.key().1] = row.value()
  }

  found
}

fn State.doubted_languages(self, phrase_id: Str) -> List<Text> {
  claim every code: Text { result.has(code) == @is_doubted(phrase_id, code) }

  keys = @open_doubts.all().under(phrase_id).keys()
  prove every (_, code, id) in keys { @open_doubts.row((phrase_id, code, id)) is not none }
  prove every (_, code, _) in keys { @is_doubted(phrase_id, code) }
  keys.map(((_, code, _)) => code)
}

// Whether any phrase has a version in this language.
pub fn State.is_used(self, code: Str) -> Bool {
  @phrases.all().keys().any(id => @versions.has((id, code)))
}

pub fn State.original_text(self, phrase_id: Str, phrase: Phrase) -> Words {
  @versions.get((phrase_id, phrase.original))?.text
    else panic("a phrase is added with its original")
}

// Every wording is saved through here, whether it's new, corrected, put back or only checked.
pub fn State.save_version(
  edit self,
  edit tx: Tx,
  phrase_id: Str,
  code: Str,
  text: Words,
  basis: Basis?,
  note: Note,
  must_record: Bool = false,
  put_back: Int? = none,
) {
  // The store's rules can't see the note that was sent, so this says that it's kept.
  claim if must_record
      or not note.is_blank()
      or @versions.row((phrase_id, code)) != (old @versions).row((phrase_id, code)) {
    @versions.row((phrase_id, code)) is some(now) and @has_entry(phrase_id, code, Entry {
      version: now,
      author_id: tx.user_id,
      at: tx.now,
      note,
      put_back,
    })
  }

  claim if is_on_record(old @versions, old @history) { is_on_record(@versions, @history) }
  claim if is_rooted(old @versions) and is_rooted_basis(@versions, phrase_id, basis) {
    is_rooted(@versions)
  }

  saved = @versions.get((phrase_id, code))
  version = revised(saved, text, basis)
  if saved == version and note.is_blank() and not must_record { return }

  @versions.put((phrase_id, code), version)
  entry = Entry { version, author_id: tx.user_id, at: tx.now, note, put_back }
  entry_id = tx.new_id()
  spec new_id = entry_id
  @history.insert((phrase_id, code, entry_id), Private(team, entry))
  proof saving_keeps_record(old self, self, phrase_id, code, new_id)
  proof saving_keeps_roots(old @versions, @versions, phrase_id, code)
}

// Every doubt is saved through here, which keeps its two tables in step.
pub fn State.save_doubt(edit self, key: DoubtKey, doubt: Doubt) {
  @doubts.put(key, Private(team, doubt))
  if doubt.closing is none { @open_doubts.put(key, ()) } else { @open_doubts.remove(key) }
}

pub fn Closing.new(edit tx: Tx, outcome: Outcome, answer: Note) -> Closing {
  Closing { id: tx.new_id(), outcome, closer_id: tx.user_id, at: tx.now, answer }
}

pub fn State.delete_phrase(edit self, id: Str) {
  claim @phrases.row(id) is none and @phrases.differs_only_at(old @phrases, id)
  claim if is_on_record(old @versions, old @history) { is_on_record(@versions, @history) }
  claim if is_rooted(old @versions) { is_rooted(@versions) }

  @phrases.remove(id)
  _ = @versions.remove_range(:under(id))
  _ = @history.remove_range(:under(id))
  _ = @doubts.remove_range(:under(id))
  _ = @open_doubts.remove_range(:under(id))
  proof deleting_keeps_record(old self, self, id)
  proof deleting_keeps_roots(old self, self, id)
}

pub spec fn State.has_entry(self, phrase_id: Str, code: Str, entry: Entry) -> Bool {
  any entry_id: Text {
    @history.row((phrase_id, code, entry_id)) == Private(team, entry)
  }
}

// Whether each new entry holds the version that was saved, who saved it and when.
pub spec fn adds_true_entries(before: State, after: State, tx: Tx) -> Bool {
  every key: (Text, Text, Text) {
    identical(after.history.row(key), before.history.row(key))
      or (after.history.row(key) is some(stored)
        and stored.read(private_rows.read_as(team)) is some(entry)
        and after.versions.row((key.0, key.1)) == entry.version
        and entry.author_id == tx.user_id
        and entry.at == tx.now)
  }
}
