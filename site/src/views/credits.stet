// The end of the show.
import ../billing
import ../broadcast
import ../cast { Role }
import ../critic
import ../stage/stage { Stage }
import ../threads { Thread }
import ./later_signs { LaterSigns }
import ./paper { Paper }

pub view Ending() {
  <main class="ending">
    <section class="credits" aria-label="Credits">
      <div class="curtain-call"><Stage/></div>
      <Review/>
      <div class="actions">
        <button class="primary" on.click={broadcast.start()}>"Put on a new show"</button>
        <button on.click={broadcast.start_rerun()}>"Watch the rerun"</button>
      </div>
      <Roll/>
    </section>
    <Paper/>
  </main>
}

view Review() {
  live review = critic.review(broadcast.performance)

  <figure class="review" tabindex="-1" autofocus>
    <figcaption>"The Evening Bugle"</figcaption>
    <h2>{@review.headline}</h2>
    <p class="stars" role="img" aria-label="{@review.stars} out of 5 stars">
      "{"★".repeat(@review.stars)}{"☆".repeat(5 - @review.stars)}"
    </p>
    <p class="verdict">{@review.verdict}</p>
    if @review.stars < 5 {
      <p class="advice">
        "Five stars takes {critic.paid_for_five_stars} payoffs and no loose ends."
      </p>
    }
  </figure>
}

view Roll() {
  live unresolved = threads.unresolved(broadcast.performance)
  live paid = threads.paid_off(broadcast.performance)

  <div class="roll">
    <h3>"Left unresolved"</h3>
    if @unresolved.is_empty() { <p>"Nothing at all"</p> }
    <div class="unresolved"><ThreadList listed={@unresolved}/></div>
    if not @paid.is_empty() {
      <h3>"Paid off"</h3>
      <div class="resolved"><ThreadList listed={@paid}/></div>
    }
    <h3>"The cast"</h3>
    <ul class="cast">
      for role in Role.all {
        <li><b>{role.called}</b> " " <i>{billing.for_actor(broadcast.performance, role)}</i></li>
      }
    </ul>
  </div>
}

view ThreadList(listed: [Thread]) {
  <ul>
    for thread in listed {
      <li class="tint-{thread.meaning.sign.name}">
        <b>{thread.meaning.twist.title}</b> " "
        <i>{thread.meaning.sign.meaning} " " <LaterSigns thread={thread.line}/></i>
      </li>
    }
  </ul>
}
