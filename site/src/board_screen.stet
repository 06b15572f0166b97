// The first screen, where a visitor picks their language and reads the notices.
import icons { Icon }
import ../../share/status { Status }
import ../../src/account
import ../../src/board { Board, Notice }
import ../../src/language { Language }
import ../../src/languages
import ../../src/samples
import ./badges { StatusIcon, TopicIcon, status_label, status_tone }
import ./layout { Layout }
import ./sample
import ./searching
import ./words { OwnName, Wording, route_of }

view BoardScreen(language: Text = "") at "/" in Layout {
  live shown = await Server.board.in_language(language)
  live offered = await Server.languages.list()

  <title>"Notices"</title>
  <hgroup><h1>"Notices"</h1><p class="screen-only">"Choose your language."</p></hgroup>
  if @shown is some(shown) {
    <nav class="languages screen-only" aria-label="Languages">
      for choice in @offered {
        <a
          href="/?language={choice.code}"
          aria-label={choice.name}
          aria-current={if choice.code == shown.language.code { "true" }}
        >
          <OwnName language={choice}/>
          <small>{choice.name}</small>
        </a>
      }
    </nav>
    <Notices shown={shown}/>
  } else {
    <NoNotices/>
  }
}

view NoNotices() {
  live me = Server.account.me()

  <div class="empty">
    <p>"No notices have been posted yet."</p>
    if @me is some(some(me)) and me.is_coordinator { <SampleButton/> }
  </div>
}

view SampleButton() {
  live is_offered = Server.samples.are_offered()

  if @is_offered is some(true) {
    <button disabled={sample.load.running} on.click={sample.load()}>"Load sample notices"</button>
  }
}

view Notices(shown: Board) {
  var search = ""
  live found = shown.notices.filter(notice => matches(notice, @search))
  live current = shown.notices.count(notice => notice.version?.status == :current)

  <div class="row screen-only">
    <input type="search" aria-label="Search" placeholder="Search" dir="auto" value={edit @search}/>
    <p class="muted" role="status">
      "{@current} of {shown.notices.size} current in {shown.language.name}"
    </p>
    <button class="ghost end wide-only" on.click={Window.print()}>
      <Icon name={icons.printer}/>"Print"
    </button>
  </div>
  if @found.is_empty() { <p class="empty">"No notice has those words."</p> }
  <div class="cards">
    for notice in @found { <NoticeCard notice={notice} language={shown.language}/> }
  </div>
}

fn matches(notice: Notice, search: Str) -> Bool {
  searching.has_phrase(
    "{notice.title} {notice.version?.text else ""} {notice.fallback?.text else ""}",
    search,
  )
}

view NoticeCard(notice: Notice, language: Language) {
  live status = notice.version?.status else :missing

  <article class="card" class.behind={@status.is_flagged()}>
    <header>
      <TopicIcon topic={notice.topic}/>
      <h2>{notice.title}</h2>
      <ReaderBadge status={@status} language={language}/>
    </header>
    if notice.version is some(version) { <Wording language={language} text={version.text}/> }
    if notice.fallback is some(fallback) {
      <aside>
        <small>"Current in " <OwnName language={fallback.language}/></small>
        <Wording language={fallback.language} text={fallback.text}/>
      </aside>
    }
    <footer class="screen-only">
      if notice.version is some(version) { <small class="muted">{route_of(version)}</small> }
      <a href="/phrases/{notice.id}" aria-label="All languages of {notice.title}">
        "All languages"
      </a>
    </footer>
  </article>
}

// A reader needs to know whether to trust a version, in words that they can read. Whose turn it is
// to look at it makes no difference to them.
view ReaderBadge(status: Status, language: Language) {
  live simplified: Status = if status.is_flagged() { :source_changed } else { status }
  live label = match @simplified {
    :current => language.labels.current
    :missing => language.labels.missing
    else => language.labels.awaiting
  }

  <span class="badge {status_tone(@simplified)}" data-tip={status_label(@simplified)}>
    <StatusIcon status={@simplified}/>
    if @label.is_blank() {
      {status_label(@simplified)}
    } else {
      <bdi lang={language.code}>{@label}</bdi>
    }
  </span>
}
