// The parts that the panels of proposals have in common.
import icons { Icon }
import ../rules/herd { Join }
import ../rules/recording { PointId }
import ../rules/wording
import ../state/review
import ../state/session
import ./coats { Tag }

// The card for the proposal that's open. `on.answer` gets true if she takes it.
pub view Question(title: Str, yes: Str, no: Str, reason: Str, children: view(), on.answer: Bool) {
  <section class="question card" aria-label={title}>
    <header>
      <h2>{title}</h2>
      <button class="ghost icon small" aria-label="Close the proposal" on.click={review.close()}>
        <Icon name={icons.x}/>
      </button>
    </header>
    children()
    // The next proposal opens in the same place, so a double click mustn't answer it unseen.
    <div class="answers">
      <button
        class="primary"
        aria-keyshortcuts="Y"
        on.click={if event.click_count < 2 { on.answer(true) }}
      >
        {yes}
      </button>
      <button aria-keyshortcuts="N" on.click={if event.click_count < 2 { on.answer(false) }}>
        {no}
      </button>
    </div>
    <p class="muted reason">{reason}</p>
    <footer>
      <button class="ghost small" on.click={review.watch()}>
        <Icon name={icons.repeat}/>"Watch it"
      </button>
      <button class="ghost small" on.click={review.skip()}>
        "Skip"<Icon name={icons.chevron_right}/>
      </button>
    </footer>
  </section>
}

// The tracks that two points are on.
pub view Pair(first: PointId, second: PointId, link: Str) {
  <span class="pair">
    if session.herd.tracks.get(first) is some(a) and session.herd.tracks.get(second) is some(b) {
      <Tag track={a}/>
      <span class="muted">" {link} "</span>
      <Tag track={b}/>
    }
  </span>
}

pub view When(id: PointId) {
  <span class="when">
    if session.recording.points.get(id) is some(point) {
      {wording.time_of(session.recording, point.frame)}
    }
  </span>
}

// One row of a list of proposals, which opens the one that's about these steps.
pub view Row(steps: List<Join>, is_open: Bool, children: view()) {
  <li>
    <button class="plain entry" aria-current={is_open} on.click={review.ask(steps)}>
      <When id={steps[0].to}/>
      children()
    </button>
  </li>
}
