// The crossings at which the tracker may have taken one animal for another.
import icons { Icon }
import ../rules/crossings { Crossing }
import ../rules/wording
import ../state/review
import ../state/session
import ./question { Pair, Question, Row }

pub view CrossingsPanel() {
  <div class="panel">
    if review.open_crossing is some(crossing) {
      <OpenCrossing crossing={crossing}/>
    } else {
      <Summary/>
    }
    <ul class="entries" aria-label="Doubtful crossings">
      for place, crossing in review.doubtful_crossings
          key (crossing.a.to, crossing.b.to) row_height 32 {
        <Row steps={[crossing.a, crossing.b]} is_open={review.place == place}>
          <Pair first={crossing.a.from} second={crossing.b.from} link="×"/>
          <Badge crossing={crossing}/>
        </Row>
      }
    </ul>
  </div>
}

view Badge(crossing: Crossing) {
  if crossing.is_likely_swap() {
    <span class="badge danger">"Muddled"</span>
  } else {
    <span class="badge warning">"Unsure"</span>
  }
}

view Summary() {
  live count = review.doubtful_crossings.size

  <section class="stack summary">
    if @count == 0 {
      <h2>"No crossings in doubt"</h2>
      <p class="muted">
        "If you see two animals trade places in the replay, pick one and swap their tails."
      </p>
      <button class="primary" on.click={review.show_panel(:results)}>"See the results"</button>
    } else {
      <h2>"{@count.with_noun("crossing", "crossings")} to check"</h2>
      <p class="muted">
        "Where two animals pass close together, a tracker can carry on with each as the other."
      </p>
      <button class="primary" on.click={review.skip()}>
        <Icon name={icons.eye}/>"Review the crossings"
      </button>
    }
  </section>
}

view OpenCrossing(crossing: Crossing) {
  live apart =
    session.herd.point(crossing.a.to).place().distance_to(session.herd.point(crossing.b.to).place())
  live reason = "They pass {wording.length(@apart)} apart, and would run {if crossing.is_likely_swap() { "more smoothly" } else { "about as smoothly" }} along the dashes."

  <Question
    title="Did these two get muddled?"
    yes="Yes, swap tails"
    no="No, keep them"
    reason={@reason}
    on.answer={review.answer(value)}
  >
    <div class="row">
      <Pair first={crossing.a.from} second={crossing.b.from} link="×"/>
      <Badge crossing={crossing}/>
    </div>
  </Question>
}
