// What became of someone's own doubts, on their desk.
import widgets/relative_time { RelativeTime }
import ../../src/doubts { Reply }
import ../../src/state { Outcome }
import ./doubt_list { DoubtNote }

pub view Replies(replies: [Reply]) {
  if not replies.is_empty() {
    <section class="replies">
      <h2>"Your doubts that were closed ({replies.size})"</h2>
      <div class="cards">
        for reply in replies key reply.doubt.id { <ReplyCard reply={reply}/> }
      </div>
    </section>
  }
}

table verdict(outcome: Outcome) -> Literal {
  :corrected   => "Your doubt led to a correction."
  :still_right => "It was checked, and it's still right."
  :withdrawn   => "Your doubt was withdrawn."
  :dismissed   => "Your doubt was dismissed."
}

view ReplyCard(reply: Reply) {
  live doubt = reply.doubt
  live subject = "{@doubt.title} in {@doubt.language.name}"

  <article class="card">
    <header>
      <h3><a href="/phrases/{@doubt.phrase_id}">{@subject}</a></h3>
      <button
        aria-label="Clear: {@subject}"
        on.click={await Server.doubts.clear(@doubt.phrase_id, @doubt.language.code, @doubt.id)}
      >
        "Clear"
      </button>
    </header>
    <DoubtNote doubt={@doubt}/>
    <div class="note two-lines">
      <strong>{verdict(reply.outcome)}</strong>
      if not reply.answer.is_blank() { <span class="answer" dir="auto">{reply.answer}</span> }
      <small class="muted">"{reply.closer} · " <RelativeTime at={reply.at} is_past={true}/></small>
    </div>
  </article>
}
