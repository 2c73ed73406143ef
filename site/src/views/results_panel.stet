// Each animal's time at the water, and the files that she takes away.
import browser
import icons { Icon }
import extra/data_table
import widgets/toasts
import ../rules/csv_files
import ../rules/results
import ../rules/thousandths { to_float }
import ../rules/wording { clock }
import ../state/bookmarks
import ../state/review
import ../state/session
import ../state/shaping
import ../state/store
import ../state/watering
import ./coats { Tag, coat }
import ./dial_fields { DialFields }
import ./visit_list { VisitList }

const columns = [
  data_table.column("name", "Animal"),
  data_table.column("at_water", "At water", numeric: true),
  data_table.column("unseen", "Unseen", numeric: true),
  data_table.column("left_out", "Left out", numeric: true),
  data_table.column("passing", "Passing", numeric: true),
  data_table.column("visits", "Visits", numeric: true),
]

fn save_csv(text: Str, name: Str) { Files.download(File([text], name)) }

fn download_paths() {
  file = csv_files.paths_csv(session.herd, session.paths)
  save_csv(file.text, "paths.csv")

  // This stays until it's dismissed, since the browser may be asking her where to save the file.
  if file.is_left_unfilled {
    toasts.show(
      "No gap was filled, since that would take the paths file over {csv_files.most_path_rows.with_commas()} rows. It has every observed point.",
      kind: :warning,
      duration: 0s,
    )
  }
}

// The files cover all waters, whichever one is shown.
fn download_times() {
  totals = results.totals(session.herd, session.paths, watering.survey, none)
  save_csv(csv_files.times_csv(totals), "time-at-water.csv")
}

fn download_visits() {
  file = csv_files.visits_csv(session.herd, session.paths, watering.survey, shaping.in_effect)
  save_csv(file, "visits.csv")
}

pub view ResultsPanel() {
  <div class="panel">
    <section class="stack summary">
      <div class="heading">
        <h2>"Time at the water"</h2>
        <WaterChoice/>
      </div>
      <p class="muted">
        "It's the blue line under each lane. Unseen is the part that bridges gaps. A gap over the Longest gap, {to_float(session.limits.longest_gap)} s under Joins, is left out. A visit under the Shortest visit is only passing. Press a count to list the visits."
      </p>
    </section>
    if watering.listed is some(track) { <VisitList track={track}/> } else { <Times/> }
    if watering.left_in_pile > 0.0 {
      <p class="muted left">
        "Another {clock(watering.left_in_pile)} at the water is still in the pile."
      </p>
    }
    <Unanswered/>
    <div class="downloads">
      <button class="primary" aria-label="Download the paths" on.click={download_paths()}>
        <Icon name={icons.download}/>"Paths"
      </button>
      <button aria-label="Download the times" on.click={download_times()}>
        <Icon name={icons.download}/>"Times"
      </button>
      <button aria-label="Download the visits" on.click={download_visits()}>
        <Icon name={icons.download}/>"Visits"
      </button>
      <button aria-label="Download the study" on.click={store.download()}>
        <Icon name={icons.download}/>"Study"
      </button>
    </div>
    <DialFields dials={[:longest_break, :shortest_visit]}/>
  </div>
}

view WaterChoice() {
  live chosen: Text = if watering.choice is some(index) {
    shaping.in_effect.all[index].name
  } else {
    ""
  }

  // An option's value has to be text. No water's name is empty, so here that stands for none.
  <select
    aria-label="Results for"
    value={@chosen}
    on.change={bookmarks.choose(if value == "" { none } else { value })}
  >
    <option value="">"All waters"</option>
    for water in shaping.in_effect.all { <option value={water.name}>{water.name}</option> }
  </select>
}

view Times() {
  live table = data_table.table(watering.totals, total => "{total.track}", columns, is_paged: false)
  live longest =
    watering.totals.map(total => total.at_water).max_by(time => time.ordered_bits()) else 0.0

  <data_table.Table
    table={@table}
    label="Time at the water"
    empty="No fragment is an animal yet."
    cards={false}
    class="times"
  >
    view cell(total, field) {
      match field {
        "name" => <Tag track={total.track}/>
        "at_water" => {
          <span class="time">
            <span
              class="bar coat-{coat(total.track)}"
              style.width="{46.0 * total.at_water / max(@longest, 0.001)}px"
            ></span>
            {clock(total.at_water)}
          </span>
        }
        "unseen" => <span class="muted">{clock(total.unseen)}</span>
        "left_out" => <span class="muted">{clock(total.left_out)}</span>
        "passing" => <span class="muted">{clock(total.passing)}</span>
        else => <button
          class="small visits"
          aria-label="List the {total.visits.with_noun("visit", "visits")} of {total.name}"
          on.click={watering.list_visits(total.track)}
        >
          {total.visits}
        </button>
      }
    }
  </data_table.Table>
}

// The times can look finished while two animals still have each other's.
view Unanswered() {
  live count = review.joins.size + review.doubtful_crossings.size

  if @count > 0 {
    <p class="warning unanswered">
      "These may change: {@count.with_noun("proposal is", "proposals are")} unanswered."
    </p>
  }
}
