// Each animal's time at the water, and the files that she takes away.
import browser
import icons { Icon }
import extra/data_table
import ../rules/recording { to_float }
import ../rules/results { Total }
import ../rules/wording { clock }
import ../state/review
import ../state/session
import ../state/shaping
import ../state/store
import ../state/watering
import ./coats { Tag, coat }

const columns = [
  data_table.column("name", "Animal"),
  data_table.column("at_water", "At water", numeric: true),
  data_table.column("unseen", "Unseen", numeric: true),
  data_table.column("left_out", "Left out", numeric: true),
]

fn download(text: Str, name: Str) { Files.download(File([text], name)) }

fn download_visits() {
  file = results.visits_csv(session.herd, session.paths, watering.survey, shaping.current)
  download(file, "visits.csv")
}

pub view ResultsPanel() {
  <div class="panel">
    <section class="stack summary">
      <h2>"Time at the water"</h2>
      <p class="muted">
        "It's the blue line under each lane. Unseen is the part that bridges gaps. A gap over the Longest gap, {to_float(session.limits.longest_gap)} s under Joins, is left out."
      </p>
    </section>
    <Times/>
    if watering.left_in_pile > 0.0 {
      <p class="muted left">
        "Another {clock(watering.left_in_pile)} at the water is still in the pile."
      </p>
    }
    <Unanswered/>
    <div class="downloads">
      <button
        class="primary"
        aria-label="Download the paths"
        on.click={download(results.paths_csv(session.herd, session.paths), "paths.csv")}
      >
        <Icon name={icons.download}/>"Paths"
      </button>
      <button
        aria-label="Download the times"
        on.click={download(results.water_csv(watering.totals), "time-at-water.csv")}
      >
        <Icon name={icons.download}/>"Times"
      </button>
      <button aria-label="Download the visits" on.click={download_visits()}>
        <Icon name={icons.download}/>"Visits"
      </button>
      <button aria-label="Download the study" on.click={store.download()}>
        <Icon name={icons.download}/>"Study"
      </button>
    </div>
    <SettingFields/>
  </div>
}

view Times() {
  live table = data_table.table(watering.totals, total => "{total.track}", columns, is_paged: false)
  live longest =
    watering.totals.map(total => total.at_water).max_by(time => time.ordered_bits()) else 0.0

  <data_table.Table
    table={@table}
    label="Time at the water"
    empty="No fragment is an animal yet."
    cards={false}
    class="times"
  >
    view cell(total, field) {
      match field {
        "name" => <Tag track={total.track}/>
        "at_water" => {
          <span class="time">
            <span
              class="bar coat-{coat(total.track)}"
              style.width="{46.0 * total.at_water / max(@longest, 0.001)}px"
            ></span>
            {clock(total.at_water)}
          </span>
        }
        "unseen" => <span class="muted">{clock(total.unseen)}</span>
        else => <span class="muted">{clock(total.left_out)}</span>
      }
    }
  </data_table.Table>
}

// The times can look finished while two animals still have each other's.
view Unanswered() {
  live count = review.joins.size + review.doubtful_crossings.size

  if @count > 0 {
    <p class="warning unanswered">
      "These may change: {@count.with_noun("proposal is", "proposals are")} unanswered."
    </p>
  }
}

view SettingFields() {
  <div class="fields">
    <label>
      "Longest break (s)"
      <input
        inputmode="decimal"
        value={to_float(session.current.settings.longest_break)}
        on.change={watering.set_longest_break(value)}
      />
    </label>
    <label>
      "Shortest visit (s)"
      <input
        inputmode="decimal"
        value={to_float(session.current.settings.shortest_visit)}
        on.change={watering.set_shortest_visit(value)}
      />
    </label>
  </div>
}
