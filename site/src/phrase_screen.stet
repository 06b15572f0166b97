// One phrase: its chain, and its wording in every language.
import widgets/tabs
import ../../src/doubts { ShownDoubt }
import ../../src/history { Event }
import ../../src/language { Language }
import ../../src/phrases { ShownPhrase }
import ../../src/shown { ShownVersion }
import ./badges { StatusBadge, TopicIcon }
import ./chain_drawing { ChainDrawing }
import ./doubt_actions { VersionDoubts }
import ./doubt_list { doubts_about }
import ./history_list { HistoryList }
import ./layout { Layout }
import ./original { original_of }
import ./phrase_buttons { PhraseButtons }
import ./put_back_dialog { PutBackDialog }
import ./words { OwnName, Wording }
import ./workbench_screen { WorkbenchLink }

view PhraseScreen(id: Text) at "/phrases/{id}" in Layout {
  live phrase = await Server.phrases.get(id)
  var putting_back: Event? = none

  <title>{@phrase.details.title}</title>
  <header>
    <TopicIcon topic={@phrase.details.topic}/>
    <hgroup><h1>{@phrase.details.title}</h1><p>{summary(@phrase)}</p></hgroup>
    if @phrase.may_manage { <PhraseButtons phrase={@phrase}/> }
  </header>
  if not @phrase.is_posted {
    <p class="alert">
      "This phrase is taken down. Visitors can't see it, and it's on nobody's desk."
    </p>
    if @phrase.may_manage { <ToBePosted phrase={@phrase}/> }
  }

  // An open dialog stays, so that someone who has just left the team is told why they're refused.
  if @phrase.is_on_team or @putting_back is not none {
    <TeamTabs phrase={@phrase} putting_back={edit @putting_back}/>
  } else {
    <Versions phrase={@phrase} open={[]}/>
  }
}

// This is outside the tabs, so that it's on the screen whenever "Post again" is.
view ToBePosted(phrase: ShownPhrase) {
  <div class="card">
    <small class="muted">
      "“Post again” will publish this. Its topic is {phrase.details.topic.name}."
    </small>
    <Wording language={original_of(phrase).language} text={phrase.details.text}/>
  </div>
}

table Tab  | label: Str {
  versions | "Versions"
  history  | "History"
}

view TeamTabs(phrase: ShownPhrase, edit putting_back: Event?) {
  live open_doubts = Server.doubts.of_phrase(phrase.id)
  var open = Tab.versions

  <tabs.Tabs
    id="about"
    aria-label="About this phrase"
    items={Tab.all}
    selected={@open}
    on.select={@open = value}
  >
    view label(item) { {item.label} }
  </tabs.Tabs>
  <tabs.Panel id="about">
    match @open {
      :versions => <Versions phrase={phrase} open={@open_doubts else []}/>
      :history => <HistoryList phrase_id={phrase.id} on.put_back={@putting_back = value}/>
    }
  </tabs.Panel>
  if @putting_back is some(entry)
      and phrase.versions.first_where(it => it.language.code == entry.language.code) is some(own) {
    <PutBackDialog
      key={entry.id}
      phrase_id={phrase.id}
      entry={entry}
      version={own}
      open={doubts_about(entry.language, @open_doubts else [])}
      on.close={@putting_back = none}
    />
  }
}

fn summary(phrase: ShownPhrase) -> Text {
  current = phrase.versions.count(it => it.status == :current)
  all = phrase.versions.size + phrase.missing.size
  "Current in {current} of {all.with_noun("language", "languages")}"
}

// The chain links to the rows of the list, so the two are always drawn together.
view Versions(phrase: ShownPhrase, open: [ShownDoubt]) {
  <ChainDrawing versions={phrase.versions} open={open}/>
  <ul class="versions">
    for version in phrase.versions key version.language.code {
      <li id="in-{version.language.code}">
        <LanguageName language={version.language}/>
        <div class="text">
          <VersionText version={version}/>
          if phrase.is_on_team {
            <VersionDoubts phrase_id={phrase.id} version={version} open={open}/>
          }
        </div>
        if phrase.may_translate.has(version.language.code) {
          <WorkbenchLink
            id={phrase.id}
            title={phrase.details.title}
            language={version.language}
            status={version.status}
          />
        }
      </li>
    }
    for language in phrase.missing {
      <li>
        <LanguageName language={language}/>
        <div><StatusBadge status={:missing}/></div>
        if phrase.may_translate.has(language.code) {
          <WorkbenchLink
            id={phrase.id}
            title={phrase.details.title}
            language={language}
            status={:missing}
          />
        }
      </li>
    }
  </ul>
}

view LanguageName(language: Language) {
  <div class="two-lines">
    <strong><OwnName language={language}/></strong>
    <small class="muted">{language.name}</small>
  </div>
}

view VersionText(version: ShownVersion) {
  <Wording language={version.language} text={version.text}/>
  <div class="row">
    if version.route.last() is some(source) {
      <StatusBadge status={version.status}/>
      <small class="muted">"Translated from {source.name}"</small>
    } else {
      <span class="badge primary">"Original"</span>
    }
  </div>
}
