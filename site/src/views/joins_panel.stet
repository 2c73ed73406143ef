// The proposed joins, the limits that they keep to, and the joins that she has forbidden.
import icons { Icon }
import ../rules/proposals { Proposal, Verdict }
import ../rules/wording
import ../state/review
import ../state/session
import ./dial_fields { DialFields }
import ./question { Pair, Question, Row, When }

table tone(verdict: Verdict) -> Literal {
  :clear      => "success"
  :close_call => "warning"
  :long_shot  => "danger"
}

pub view JoinsPanel() {
  <div class="panel">
    if review.open_join is some(proposal) { <OpenJoin proposal={proposal}/> } else { <Summary/> }
    <ul class="entries" aria-label="Proposed joins">
      for place, proposal in review.joins key proposal.join.from row_height 32 {
        <Row steps={[proposal.join]} is_open={review.place == place}>
          <Pair first={proposal.join.from} second={proposal.join.to} link="→"/>
          <Badge verdict={proposal.verdict()}/>
        </Row>
      }
    </ul>
    <Forbidden/>
    <DialFields dials={[:top_speed, :jitter, :longest_gap]}/>
  </div>
}

view Badge(verdict: Verdict) {
  <span class="badge {tone(verdict)}">{verdict.label}</span>
}

view Summary() {
  live clear = review.clear_count
  live doubtful = review.joins.size - @clear

  <section class="stack summary">
    if review.joins.is_empty() {
      <h2>"No joins to propose"</h2>
      <p class="muted">
        if session.pile.is_empty() {
          "Every point belongs to an animal."
        } else {
          "No join looks likely."
        }
      </p>
      if not review.doubtful_crossings.is_empty() {
        <button class="primary" on.click={review.show_panel(:crossings)}>
          "Next, check the crossings"
        </button>
      }
    } else {
      <h2>"{review.joins.size.with_noun("gap", "gaps")} to mend"</h2>
      <p class="muted">
        "Each join is proposed from speed and heading. None is made until you say so."
      </p>
      if review.accept_clear.running {
        <progress
          aria-label="Making the joins"
          max="100"
          value={review.percent_accepted}
        ></progress>
      } else if @clear > 0 {
        <button class="primary" on.click={if event.click_count < 2 { review.accept_clear() }}>
          <Icon name={icons.check_check}/>"Accept {@clear.with_noun("clear join", "clear joins")}"
        </button>
      }
      if @doubtful > 0 {
        <button class.primary={@clear == 0} on.click={review.skip()}>
          <Icon name={icons.eye}/>"Review {@doubtful.with_noun("doubtful join", "doubtful joins")}"
        </button>
      }
    }
  </section>
}

fn reason(proposal: Proposal) -> Str {
  match proposal.verdict() {
    :clear => "It carries on smoothly, and nothing else fits as well."
    :close_call => "What's dotted on the map fits about as well."
    :long_shot => "It's the best fit, but the gap is long or the motion changes."
  }
}

view OpenJoin(proposal: Proposal) {
  live join = proposal.join

  <Question
    title="Is this one animal?"
    yes="Yes, join them"
    no="No, forbid it"
    reason={reason(proposal)}
    on.answer={review.answer(value)}
  >
    <div class="row">
      <Pair first={@join.from} second={@join.to} link="→"/>
      <Badge verdict={proposal.verdict()}/>
    </div>
    <dl class="facts">
      <div><dt>"Gap"</dt><dd>{wording.gap(session.herd, @join)}</dd></div>
      <div><dt>"Speed"</dt><dd>{wording.speed(session.herd, @join)}</dd></div>
      <div>
        <dt>"Turn"</dt>
        <dd>
          if proposal.turn is some(degrees) { "{degrees.round()}°" } else { "Standing" }
        </dd>
      </div>
    </dl>
  </Question>
}

view Forbidden() {
  live forbidden = session.herd.forbidden

  if not @forbidden.is_empty() {
    <details>
      <summary>{@forbidden.size.with_noun("forbidden join", "forbidden joins")}</summary>
      <ul class="forbidden" tabindex="-1">
        for i, join in @forbidden key i {
          <li>
            <When id={join.to}/>
            <Pair first={join.from} second={join.to} link="isn't"/>
            // The next row moves up into this place, so a double click mustn't allow that too.
            <button class="ghost small" on.click={if event.click_count < 2 { review.allow(join) }}>
              "Allow"
            </button>
          </li>
        }
      </ul>
    </details>
  }
}
