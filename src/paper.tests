// The whole server is compared with a center that works on paper. The model has no wording numbers,
// and calls none of the program's code. Whoever changes a wording sticks a slip on every copy of it
// that someone has worked from, or is still working from.
import calls { ExportCall }
import server/scenarios { TestClient, anonymous, kill, start }
import ../share/status { Status }
import ./board
import ./center { Center, add_phrase, open_center, putting_back, replies_to, translation }
import ./chain { Words }
import ./changes { Change }
import ./desk
import ./doubts { ShownDoubt }
import ./history
import ./main { play }
import ./overview
import ./people { id_of }
import ./phrases { Details }
import ./shown { ShownVersion }
import ./state { Note }
import ./workbench

// These are in the order of their English names.
table Tongue | english: Str {
  en         | "English"
  fr         | "French"
  pt         | "Portuguese"
  es         | "Spanish"
}

type Translator = ana | bo
type PhraseIndex = Int where 0 <= it <= 1

// ## The model

data SourceCopy { tongue: Tongue, text: Text, slips: List<Text> = [] }
data Sheet { text: Text, source: SourceCopy? }

// A workbench that's been left open. `own_text` is the translation as it was then, and `tags` has
// the ids of those that were on it.
data Screen { tongue: Tongue, own_text: Text?, source: SourceCopy, tags: List<Text> }

// A doubt is a tag on a sheet. It has the server's id, so that a later call can name it.
data Tag { id: Text, who: Translator, tongue: Tongue, about: Text, reason: Text }

data Folder {
  original: Tongue,
  is_posted: Bool = true,
  sheets: Map<Tongue, Sheet> = Map(),
  carbons: List<(Tongue, Sheet)> = [],  // Each sheet as it was written, oldest first.
  screens: Map<Translator, Screen> = Map(),
  log: List<Text> = [],
  tags: List<Tag> = [],
  replies: List<(Tag, Text)> = [],
}

fn Folder.text(self, tongue: Tongue) -> Text? { @sheets.get(tongue)?.text }

fn Folder.copy_of(self, tongue: Tongue) -> SourceCopy? {
  SourceCopy { tongue, text: try @text(tongue) }
}

fn Folder.write(
  edit self,
  author: Str,
  tongue: Tongue,
  text: Str,
  source: SourceCopy?,
  note: Str = "",
) {
  sheet = Sheet { text, source }
  if @sheets.get(tongue) == sheet and note == "" { return }

  is_new_wording = @text(tongue) != text
  for _, edit other in @sheets {
    if edit other.source is some(it) { it.add_slip(tongue, is_new_wording, "{author}: {note}") }
  }

  for edit carbon in @carbons {
    if edit carbon.1.source is some(it) { it.add_slip(tongue, is_new_wording, "{author}: {note}") }
  }

  for _, edit screen in @screens {
    screen.source.add_slip(tongue, is_new_wording, "{author}: {note}")
  }

  @sheets[tongue] = sheet
  @carbons.push((tongue, sheet))
  @log.push("{author} {tongue.name} {text}: {note}")
}

fn SourceCopy.add_slip(edit self, tongue: Tongue, is_new_wording: Bool, slip: Str) {
  if @tongue == tongue and (is_new_wording or not @slips.is_empty()) { @slips.push(slip) }
}

// The copies that a sheet came through, nearest first.
fn Folder.sources(self, tongue: Tongue) -> List<SourceCopy> {
  source = @sheets.get(tongue)?.source else return []
  [copy source] + @sources(source.tongue)
}

fn Folder.status(self, tongue: Tongue) -> Status {
  if not @sheets.has(tongue) { return :missing }
  if @is_tagged(tongue) { return :in_doubt }
  match @sources(tongue).find_where(it => not it.slips.is_empty()) {
    none if not @sources(tongue).any(it => @is_tagged(it.tongue)) => :current
    some(0) => :source_changed
    else => :waiting
  }
}

fn Folder.tags_on(self, tongue: Tongue) -> List<Text> {
  @tags.filter(it => it.tongue == tongue).map(it => it.id)
}

fn Folder.is_tagged(self, tongue: Tongue) -> Bool {
  tongue != @original and not @tags_on(tongue).is_empty()
}

fn Folder.has_any_tag(self, ids: [Text]) -> Bool { @tags.any(it => ids.has(it.id)) }

fn Folder.untag(edit self, ids: [Text], closer: Str, outcome: Str, answer: Str) {
  for tag in @tags.filter(it => ids.has(it.id)) {
    @log.push("{closer} {tag.tongue.name} {tag.about}: {answer}")
    if closer != tag.who.name { @replies.push((tag, "{outcome} by {closer}: {answer}")) }
  }

  @tags.retain(it => not ids.has(it.id))
}

fn Folder.is_below(self, tongue: Tongue, above: Tongue) -> Bool {
  @sources(tongue).any(it => it.tongue == above)
}

fn Folder.may_use(self, tongue: Tongue, source: Tongue) -> Bool {
  @sheets.has(source) and source != tongue and not @is_below(source, tongue)
}

// Whether a screen's copy has been corrected, and the sheet already goes by a later copy of the
// same source, or a clean copy of another. Of two copies, the later one has fewer slips.
fn Folder.is_ahead_of(self, screen: Screen) -> Bool {
  marked = @sheets.get(screen.tongue)?.source else return false
  if screen.source.slips.is_empty() { return false }
  if marked.tongue == screen.source.tongue { return marked.slips.size < screen.source.slips.size }
  marked.slips.is_empty()
}

// ## What a reader is shown, by the model and by the server

data Card { code: Text, text: Text, status: Status, route: List<Text> }

fn Folder.card(self, tongue: Tongue, is_public: Bool = false) -> Card? {
  route = @sources(tongue).reversed().map(it => Text(it.tongue.name))
  status: Status = if is_public and @is_tagged(tongue) { :source_changed } else { @status(tongue) }
  Card { code: tongue.name, text: try @text(tongue), status, route }
}

fn card(version: ShownVersion) -> Card {
  route = version.route.map(it => Text(it.code))
  Card { code: version.language.code, text: version.text, status: version.status, route }
}

fn Folder.news(self, tongue: Tongue) -> List<Text> {
  source = @sheets.get(tongue)?.source else return []
  if source.slips.is_empty() { return @news(source.tongue) }
  now = @text(source.tongue) else panic("a source lasts")
  line: Text = "{source.tongue.name} {source.text} > {now} for {tongue.english}"
  [line] + source.slips + @news(source.tongue)
}

fn news(changes: [Change]) -> List<Text> {
  changes.flat_map(change => {
    line: Text = "{change.language.code} {change.before} > {change.after} for {change.awaited_in}"
    [line] + change.corrections.map(it => "{it.author}: {it.note}")
  })
}

fn Tag.line(self) -> Text { "{@who.name} {@tongue.name} {@about}: {@reason}" }

fn doubt_line(doubt: ShownDoubt) -> Text {
  "{doubt.raiser} {doubt.language.code} {doubt.text}: {doubt.reason}"
}

fn carbon_lines(carbons: [(Tongue, Sheet)]) -> List<Text> {
  carbons.map(((tongue, sheet)) => "{tongue.name} {sheet.text}")
}

fn offers(reader: TestClient, id: Str) -> List<Text> {
  events = reader.send(Server.history.of_phrase(id))
  events.filter(it => it.may_put_back).map(it => "{it.language.code} {it.text}")
}

// ## Taking each step in both

data Task { who: Translator, phrase: PhraseIndex, tongue: Tongue, source: Tongue }
data Typing { says_yes: Bool, has_note: Bool }

fn Typing.text(self) -> Words {
  if @says_yes { "yes" } else { "no" }
}

fn Typing.note(self) -> Note {
  if @has_note { "because" } else { "" }
}

type Step =
  | translate(Task, Typing)
  | open_screen(Task, Typing)
  | save_screens
  | correct(PhraseIndex, Typing)
  | put_back(PhraseIndex, Undoing)
  | toggle_assignment(Translator, Tongue)
  | toggle_posted(PhraseIndex)
  | doubting(PhraseIndex, Doubting)

// A withdrawal or a dismissal is of the phrase's oldest open doubt.
type Doubting = raise(Translator, Tongue) | withdraw(Translator) | dismiss | confirm | clear

// Cora presses if `who` is none. `age` counts back through the sheet's carbons, and wraps round.
data Undoing { who: Translator?, tongue: Tongue, age: u8, has_note: Bool }

data Unsent { call: ExportCall<Words?>, typing: Typing }

data Both {
  center: Center,
  ids: List<Text>,
  folders: List<Folder>,
  assigned: Set<(Translator, Tongue)> = Set(),
  unsent: Map<(Translator, Int), Unsent> = Map(),
  raised: List<Text> = [],  // Every doubt's id, oldest first.

  // What each translator last had beside them, when they saved a workbench in each language.
  last_read: Map<(Translator, Tongue), Tongue> = Map(),
}

// Ana and Bo start with every language, so that most steps are allowed, and they often collide.
fn open_both() -> Both {
  center = open_center()
  var hours = Folder { original: :en }, pantry = Folder { original: :es }
  hours.write("cora", :en, "We open at 9", none)
  hours.write("ana", :es, "Abrimos a las 9", hours.copy_of(:en))
  hours.write("bo", :pt, "Abrimos às 9", hours.copy_of(:es))
  pantry.write("cora", :es, "yes", none)

  ids: List<Text> = [center.hours, add_phrase(center.cora, "Pantry", "yes", code: "es")]
  var both = Both { center, ids, folders: [hours, pantry] }
  both.last_read[(:ana, :es)] = :en
  both.last_read[(:bo, :pt)] = :es
  for who in Translator.all {
    for tongue in Tongue.all { both.take_step(:toggle_assignment(who, tongue)) }
  }

  both
}

fn Both.client(self, who: Translator) -> read TestClient {
  if who == :ana { @center.ana } else { @center.bo }
}

fn Both.may_write(self, who: Translator, phrase: Int, tongue: Tongue) -> Bool {
  @assigned.has((who, tongue)) and @folders[phrase].original != tongue
}

fn Both.take_step(edit self, step: Step) {
  cora = copy @center.cora
  match step {
    :translate(task, typing) => {
      @open_screen(task, typing)
      @save_screen(task.who, task.phrase)
    }
    :open_screen(task, typing) => @open_screen(task, typing)
    :save_screens => for (who, phrase) in @unsent.keys() { @save_screen(who, phrase) }
    :correct(phrase, typing) => {
      seen = cora.send(Server.phrases.get(@ids[phrase])).details
      change = calls.Edit.of(seen, Details { ..seen, text: typing.text() })
      original = @folders[phrase].original
      tags = @folders[phrase].tags_on(original)
      _ = cora.send(Server.phrases.correct(@ids[phrase], change, typing.note(), doubt_ids: tags))
      if @folders[phrase].text(original) != typing.text() {
        @folders[phrase].untag(tags, "cora", "corrected", typing.note())
      }

      @folders[phrase].write("cora", original, typing.text(), none, note: typing.note())
    }
    :put_back(phrase, undoing) => @put_back(phrase, undoing)
    :toggle_assignment(who, tongue) => if @assigned.has((who, tongue)) {
      cora.send(Server.people.unassign(id_of(cora, who.name), tongue.name))
      @assigned.swap_remove((who, tongue))
    } else {
      cora.send(Server.people.assign(id_of(cora, who.name), tongue.name))
      @assigned.add((who, tongue))
    }
    :doubting(phrase, doubting) => @take_doubting(phrase, doubting)
    :toggle_posted(phrase) => {
      @folders[phrase].is_posted = not @folders[phrase].is_posted
      seen = calls.Seen.of(cora.send(Server.phrases.get(@ids[phrase])).details)
      if @folders[phrase].is_posted {
        cora.send(Server.phrases.post_again(@ids[phrase], seen))
      } else {
        cora.send(Server.phrases.take_down(@ids[phrase]))
      }
    }
  }
}

fn Both.put_back(edit self, phrase: Int, undoing: Undoing) {
  (folder, tongue) = (copy @folders[phrase], undoing.tongue)
  carbons = folder.carbons.filter(it => it.0 == tongue)
  if carbons.is_empty() { return }

  position = carbons.size - 1 - Int(undoing.age) % carbons.size
  (sheet, tags) = (carbons[position].1, folder.tags_on(tongue))
  note: Note = if undoing.has_note { "undone" } else { "" }
  call =
    putting_back(@center.cora, @ids[phrase], tongue.name, position, note: note, doubt_ids: tags)
  (presser, name, is_allowed) = if undoing.who is some(who) {
    (copy @client(who), Text(who.name), @may_write(who, phrase, tongue))
  } else {
    (copy @center.cora, Text("cora"), tongue == folder.original)
  }

  if not is_allowed {
    expect presser.send(call) fails e and e.kind is :forbidden
  } else if folder.text(tongue) == sheet.text {
    expect presser.send(call) fails e and e.message.contains("already has those words")
  } else if sheet.source is some(it) and not folder.may_use(tongue, it.tongue) {
    expect presser.send(call) fails e and e.message.contains("would never reach the original")
  } else {
    @folders[phrase].untag(tags, name, "corrected", note)
    @folders[phrase].write(name, tongue, sheet.text, sheet.source, note: note)
    expect presser.send(call) == @folders[phrase].status(tongue)
  }
}

fn Both.is_on_team(self, who: Translator) -> Bool { Tongue.all.any(it => @assigned.has((who, it))) }

fn Both.take_doubting(edit self, phrase: Int, doubting: Doubting) {
  (id, folder) = (copy @ids[phrase], copy @folders[phrase])
  match doubting {
    :raise(who, tongue) => @raise(phrase, who, tongue)
    :withdraw(who) => if folder.tags.first() is some(tag) {
      withdrawal = Server.doubts.withdraw(id, tag.tongue.name, tag.id)
      if tag.who == who and @is_on_team(who) {
        @client(who).send(withdrawal)
        @folders[phrase].untag([tag.id], who.name, "withdrawn", "")
      } else {
        expect @client(who).send(withdrawal) fails e and e.kind is :forbidden
      }
    }
    :dismiss => if folder.tags.first() is some(tag) {
      @center.cora.send(Server.doubts.dismiss(id, tag.tongue.name, tag.id, "no"))
      @folders[phrase].untag([tag.id], "cora", "dismissed", "no")
    }
    :confirm => {
      (original, tags) = (folder.original, folder.tags_on(folder.original))
      number = @center.cora.send(Server.phrases.get(id)).versions[0].number
      @center.cora.send(Server.phrases.confirm(id, number, tags, "sure"))
      text = folder.text(original) else panic("a folder has its original")
      @folders[phrase].untag(tags, "cora", "still_right", "sure")
      @folders[phrase].write("cora", original, text, none, note: "sure")
    }
    :clear => if folder.replies.first() is some((tag, _)) and @is_on_team(tag.who) {
      @client(tag.who).send(Server.doubts.clear(id, tag.tongue.name, tag.id))
      _ = @folders[phrase].replies.remove(0)
    }
  }
}

fn Both.raise(edit self, phrase: Int, who: Translator, tongue: Tongue) {
  about = @folders[phrase].text(tongue) else return
  versions = @center.cora.send(Server.phrases.get(@ids[phrase])).versions
  number =
    versions.first_where(it => it.language.code == tongue.name)?.number else panic("it has a sheet")
  raising = Server.doubts.raise(@ids[phrase], tongue.name, number, "why")
  if not @is_on_team(who) {
    expect @client(who).send(raising) fails e and e.kind is :forbidden
  } else if @folders[phrase].tags.any(it => it.who == who and it.tongue == tongue) {
    expect @client(who).send(raising) fails e and e.message.contains("already have")
  } else {
    id = @client(who).send(raising)
    tag = Tag { id, who, tongue, about, reason: "why" }
    @raised.push(id)
    @folders[phrase].log.push(tag.line())
    @folders[phrase].tags.push(tag)
  }
}

fn Both.open_screen(edit self, task: Task, typing: Typing) {
  Task { who, phrase, tongue, source } = task
  edit folder = @folders[phrase]
  seen = folder.copy_of(source) else return
  tags = folder.tags_on(tongue)
  folder.screens[who] = Screen { tongue, own_text: folder.text(tongue), source: seen, tags }
  call = translation(
    @center.cora,
    @ids[phrase],
    tongue.name,
    source.name,
    typing.text(),
    note: typing.note(),
    doubt_ids: tags,
  )
  @unsent[(who, phrase)] = Unsent { call, typing }
}

fn Both.save_screen(edit self, who: Translator, phrase: Int) {
  Unsent { call, typing } = @unsent.swap_remove((who, phrase)) else return
  screen = @folders[phrase].screens.swap_remove(who) else panic("it was opened")
  is_allowed = @may_write(who, phrase, screen.tongue)
  edit folder = @folders[phrase]
  reply = (if who == :ana { @center.ana } else { @center.bo }).post_call(call)
  if not is_allowed {
    expect reply.status() == 403
  } else if not folder.may_use(screen.tongue, screen.source.tongue) {
    expect reply.contains("would never reach the original")
  } else if folder.text(screen.tongue) != screen.own_text {
    expect reply.contains("changed_elsewhere")
  } else if screen.own_text == typing.text() and folder.is_ahead_of(screen) {
    expect reply.contains("has already been checked against a newer wording")
  } else if screen.own_text == typing.text()
      and not typing.has_note
      and folder.has_any_tag(screen.tags) {
    expect reply.contains("say why it's still right")
  } else {
    expect reply.status() == 200
    outcome = if screen.own_text == typing.text() { "still_right" } else { "corrected" }
    folder.untag(screen.tags, who.name, outcome, typing.note())
    folder.write(who.name, screen.tongue, typing.text(), screen.source, note: typing.note())
    @last_read[(who, screen.tongue)] = screen.source.tongue
  }
}

fn Both.first_source(self, who: Translator, phrase: Int, tongue: Tongue) -> Tongue {
  folder = @folders[phrase]
  if @last_read.get((who, tongue)) is some(it) and folder.sheets.has(it) { return it }
  folder.original
}

// ## Comparing every query

fn Both.compare(self) {
  posted = [0, 1].filter(phrase => @folders[phrase].is_posted)
  for phrase in 0..@ids.size { @compare_phrase(phrase) }
  for tongue in Tongue.all { @compare_board(tongue, posted) }
  for who in Translator.all { @compare_desk(who, posted) }
  @compare_overview(posted)
  @compare_doubts(posted)
}

fn Both.compare_phrase(self, phrase: Int) {
  (id, folder) = (@ids[phrase], @folders[phrase])
  reader = if folder.is_posted { anonymous() } else { copy @center.cora }
  expect reader.send(Server.phrases.get(id)).versions.map(card).sorted_by(it => it.code)
    == Tongue.all
      .filter_map(it => folder.card(it, is_public: folder.is_posted))
      .sorted_by(it => it.code)

  events = @center.fay.send(Server.history.of_phrase(id))
  expect events.map(it => "{it.author} {it.language.code} {it.text}: {it.note}")
    == folder.log.reversed()

  others = folder.carbons.reversed().filter(((tongue, it)) => folder.text(tongue) != it.text)
  expect offers(@center.cora, id) == carbon_lines(others.filter(it => it.0 == folder.original))
  if @is_on_team(:ana) {
    expect offers(@center.ana, id)
      == carbon_lines(others.filter(it => @may_write(:ana, phrase, it.0)))
  }

  for tongue in Tongue.all {
    opening = Server.workbench.open(id, tongue.name)
    if not @may_write(:ana, phrase, tongue) {
      expect @center.ana.send(opening) fails e and e.kind is :forbidden
      continue
    }

    bench = @center.ana.send(opening)
    sources = Tongue.all.filter(it => folder.may_use(tongue, it)).filter_map(it => folder.card(it))
    below = Tongue.all.filter(it => folder.is_below(it, tongue)).map(it => Text(it.english))
    expect bench.version.map(card) == folder.card(tongue)
    expect bench.sources.map(card).sorted_by(it => it.code) == sources.sorted_by(it => it.code)
    expect bench.doubts.map(doubt_line) == folder.tags.map(it => it.line())
    expect bench.downstream.sorted() == below
    expect news(bench.changes) == folder.news(tongue)
    chosen = folder.sources(tongue).first()?.tongue else @first_source(:ana, phrase, tongue)
    expect bench.usual_source.language.code == chosen.name
  }
}

fn Both.compare_board(self, tongue: Tongue, posted: [Int]) {
  notices = anonymous().send(Server.board.in_language(tongue.name))?.notices else []
  expect notices.map(it => it.id) == posted.map(phrase => @ids[phrase])
  for i, phrase in posted {
    folder = @folders[phrase]
    above = folder.sources(tongue).map(it => it.tongue)
    nearest = above.first_where(it => folder.status(it) == :current) else folder.original
    expect notices[i].version.map(card) == folder.card(tongue, is_public: true)
    expect notices[i].fallback.map(card)
      == if folder.status(tongue) == :current { none } else { folder.card(nearest) }
  }
}

fn Both.compare_desk(self, who: Translator, posted: [Int]) {
  jobs = @client(who).send(Server.desk.mine()).jobs
  tongues = Tongue.all.filter(it => @assigned.has((who, it)))
  expect jobs.size == tongues.size * posted.size
  for tongue in tongues {
    for phrase in posted {
      job = jobs.first_where(it => it.id == @ids[phrase] and it.language.code == tongue.name)
      expect job?.status == @folders[phrase].status(tongue)
      previewed = if job?.status == :missing { @first_source(who, phrase, tongue) } else { tongue }
      expect job.map(it => card(it.preview)) == @folders[phrase].card(previewed)
      expect job.map(it => news(it.changes)) == @folders[phrase].news(tongue)
      tags = @folders[phrase].tags_on(tongue).filter(_ => tongue != @folders[phrase].original)
      expect job?.doubts.map(it => it.id) == tags
    }
  }

  expect @client(who).send(Server.desk.review_count())
    == jobs.count(it => it.status is :source_changed | :in_doubt)
}

fn Both.compare_overview(self, posted: [Int]) {
  expect @center.cora.send(Server.overview.of_phrases()).rows.map(it => it.statuses)
    == @folders.map(folder => Tongue.all.map(it => folder.status(it)))

  rows = @center.cora.send(Server.overview.of_languages())
  folders = posted.map(phrase => @folders[phrase])
  for i, tongue in Tongue.all {
    behind = folders.filter(it => it.status(tongue) is :source_changed | :in_doubt)
    expect rows[i].current == folders.count(it => it.status(tongue) == :current)
    expect rows[i].missing == folders.count(it => it.status(tongue) == :missing)
    expect rows[i].flagged == folders.size - rows[i].current - rows[i].missing
    expect rows[i].holding_up
      == behind.sum(folder => Tongue.all.count(it => folder.is_below(it, tongue)))
  }
}

fn Both.compare_doubts(self, posted: [Int]) {
  tags = posted.flat_map(phrase => @folders[phrase].tags)
  oldest_first = @raised.flat_map(id => tags.filter(it => it.id == id))
  expect @center.cora.send(Server.doubts.list()).map(doubt_line)
    == oldest_first.map(it => it.line())
  of_originals = posted.flat_map(phrase => @folders[phrase].tags_on(@folders[phrase].original))
  expect @center.cora.send(Server.doubts.list()).map(it => it.is_about_original)
    == oldest_first.map(it => of_originals.has(it.id))
  expect @center.cora.send(Server.doubts.list_size()) == tags.size

  replies = posted.flat_map(phrase => @folders[phrase].replies)
  for who in Translator.all {
    own = replies.filter(((tag, _)) => tag.who == who and @is_on_team(who))
    expect replies_to(@client(who)).sorted() == own.map(((_, reply)) => reply).sorted()
  }
}

fn play_both(steps: [Step]) {
  play(() => {
    var both = open_both()
    for step in steps {
      both.take_step(step)
      both.compare()
    }

    kill()
    start([])
    both.compare()
  })
}

test "the server agrees with a center that works on paper" (steps: [Step; 28]) with scenarios {
  set_time_limit(5m)
  play_both(steps)
}

// Those steps seldom leave a screen open while both its source and its own sheet move on.
type Meanwhile = new_english | new_spanish | check_from_english | check_from_spanish

test "the server agrees with paper about a late check" (moves: [Meanwhile; 4]) with scenarios {
  set_time_limit(5m)
  yes = Typing { says_yes: true, has_note: false }
  french = Task { who: :ana, phrase: 0, tongue: :fr, source: :en }
  var steps: List<Step> = [:translate(french, yes), :open_screen(Task { ..french, who: :bo }, yes)]
  for turn, move in moves {
    new_words = Typing { ..yes, says_yes: moves[..turn].count(it => it == move) % 2 == 0 }
    steps.push(match move {
      :new_english => :correct(0, new_words)
      :new_spanish => :translate(Task { ..french, tongue: :es }, new_words)
      :check_from_english => :translate(french, yes)
      :check_from_spanish => :translate(Task { ..french, source: :es }, yes)
    })
  }

  steps.push(:save_screens)
  play_both(steps)
}

// Nor do they often bring several doubts and saves to one sheet.
type AboutSpanish =
  | doubt(Translator)
  | open_bench(Translator, Typing)
  | save_benches
  | new_english(Typing)
  | other(Doubting)

test "the server agrees with paper about doubts" (moves: [AboutSpanish; 20]) with scenarios {
  set_time_limit(5m)
  spanish = Task { who: :ana, phrase: 0, tongue: :es, source: :en }
  var steps: List<Step> = [:translate(spanish, Typing { says_yes: true, has_note: false })]
  for move in moves {
    steps.push(match move {
      :doubt(who) => :doubting(0, :raise(who, :es))
      :open_bench(who, typing) => :open_screen(Task { ..spanish, who }, typing)
      :save_benches => :save_screens
      :new_english(typing) => :correct(0, typing)
      :other(doubting) => :doubting(0, doubting)
    })
  }

  play_both(steps)
}

// Nor do they often put a wording back once the chain has been redrawn.
type Redrawing =
  | spanish(from_portuguese: Bool, typing: Typing)
  | portuguese(from_spanish: Bool, typing: Typing)
  | english(Typing)
  | doubt_spanish
  | put_back(Tongue, u8)

test "the server agrees with paper about putting back" (moves: [Redrawing; 20]) with scenarios {
  set_time_limit(5m)
  spanish = Task { who: :ana, phrase: 0, tongue: :es, source: :en }
  portuguese = Task { ..spanish, tongue: :pt }
  var steps: List<Step> = [:translate(portuguese, Typing { says_yes: true, has_note: false })]
  for move in moves {
    steps.push(match move {
      :spanish(true, typing) => :translate(Task { ..spanish, source: :pt }, typing)
      :spanish(false, typing) => :translate(spanish, typing)
      :portuguese(true, typing) => :translate(Task { ..portuguese, source: :es }, typing)
      :portuguese(false, typing) => :translate(portuguese, typing)
      :english(typing) => :correct(0, typing)
      :doubt_spanish => :doubting(0, :raise(:bo, :es))
      :put_back(tongue, age) => {
        who: Translator? = if tongue == :en { none } else { :ana }
        :put_back(0, Undoing { who, tongue, age, has_note: false })
      }
    })
  }

  play_both(steps)
}

// Nor do they often leave one phrase untranslated while the same people work on the other.
type AboutFrench = save(Translator, Tongue, Typing) | check_twice(Tongue) | put_back(Translator, u8)

test "the server agrees with paper about where a translation starts" (moves: [AboutFrench; 8])
    with scenarios {
  set_time_limit(5m)
  yes = Typing { says_yes: true, has_note: false }
  french = Task { who: :ana, phrase: 0, tongue: :fr, source: :en }
  var steps: List<Step> = [:translate(Task { ..french, phrase: 1, tongue: :en, source: :es }, yes)]
  for move in moves {
    match move {
      :save(who, source, typing) => steps.push(:translate(Task { ..french, who, source }, typing))
      :check_twice(source) => for who in Translator.all {
        steps.push(:translate(Task { ..french, who, source }, yes))
      }
      :put_back(who, age) =>
        steps.push(:put_back(0, Undoing { who, tongue: :fr, age, has_note: false }))
    }
  }

  play_both(steps)
}
