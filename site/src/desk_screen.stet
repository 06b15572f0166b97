// A translator's list of what needs doing, most pressing first.
import locale
import ../../share/status { Status }
import ../../src/desk { Desk, Job }
import ../../src/doubts
import ./badges { TopicIcon }
import ./change_list { ChangeList }
import ./doubt_list { DoubtNote }
import ./layout { Layout }
import ./replies { Replies }
import ./words { Wording, route_of }
import ./workbench_screen { WorkbenchLink }

view DeskScreen() at "/desk" in Layout {
  live mine = await Server.desk.mine()
  live closed = await Server.doubts.replies()

  <title>"My desk"</title>
  <hgroup>
    <h1>"My desk"</h1>
    if not @mine.language_names.is_empty() { <p>{summary(@mine)}</p> }
  </hgroup>
  if @mine.language_names.is_empty() {
    <p class="empty">
      "You have no languages yet. A coordinator can assign them, on the People screen."
    </p>
  } else if @mine.jobs.all(it => it.status == :current) {
    <p class="empty">"There's nothing to do. Thank you!"</p>
  }
  <Pile
    jobs={@mine.jobs}
    status={:in_doubt}
    heading="In doubt"
    hint="Correct the words, or say why they're still right."
  />
  <Replies replies={@closed}/>
  <Pile
    jobs={@mine.jobs}
    status={:source_changed}
    heading="Needs another look"
    hint="What you translated from has been corrected."
  />
  <Pile
    jobs={@mine.jobs}
    status={:missing}
    heading="To translate"
    hint="Work from whichever version you understand."
  />
  <Pile
    jobs={@mine.jobs}
    status={:waiting}
    heading="On its way to you"
    hint="Something further up the chain has changed, or is in doubt. You can wait for it, or switch to a source that's current."
  />
}

fn summary(mine: Desk) -> Text {
  current = mine.jobs.count(it => it.status == :current)
  "{current} of {mine.jobs.size} current in {locale.list(mine.language_names)}"
}

view Pile(jobs: [Job], status: Status, heading: Str, hint: Str) {
  live piled = jobs.filter(it => it.status == status)

  if not @piled.is_empty() {
    <section class="{status.name}">
      <hgroup><h2>"{heading} ({@piled.size})"</h2><p>{hint}</p></hgroup>
      <div class="cards">
        for job in @piled key "{job.id} {job.language.code}" { <JobCard job={job}/> }
      </div>
    </section>
  }
}

view JobCard(job: Job) {
  <article class="card" class.behind={job.status.is_translators_turn()}>
    <header>
      <TopicIcon topic={job.topic}/>
      <h3>"{job.title} in {job.language.name}"</h3>
      <WorkbenchLink
        id={job.id}
        title={job.title}
        language={job.language}
        status={job.status}
        from_desk={true}
      />
    </header>
    <div>
      <Wording language={job.preview.language} text={job.preview.text}/>
      <small class="muted">{route_of(job.preview)}</small>
    </div>
    for doubt in job.doubts { <DoubtNote doubt={doubt}/> }
    <ChangeList changes={job.changes}/>
  </article>
}
