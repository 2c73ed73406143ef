// One animal's visits. Choosing one takes the replay there.
import icons { Icon }
import extra/data_table
import ../rules/herd { Track }
import ../rules/results
import ../rules/wording { clock }
import ../state/playback
import ../state/selection
import ../state/session
import ../state/shaping
import ../state/watering
import ./coats { Tag }

const columns = [
  data_table.column("water", "Water"),
  data_table.column("arrival", "Arrival", numeric: true),
  data_table.column("departure", "Departure", numeric: true),
  data_table.column("at_water", "At water", numeric: true),
  data_table.column("unseen", "Unseen", numeric: true),
  data_table.column("is_cut_short", "Cut short", numeric: true),
]

pub view VisitList(track: Track) {
  live visits = results.visit_rows(
    session.paths.get(track) else [],
    watering.survey,
    shaping.in_effect,
    watering.choice,
  )
  live table = data_table.table(@visits, visit => "{visit.frame}", columns, is_paged: false)

  <div class="row whose">
    <Tag track={track}/>
    <span class="muted">{@visits.size.with_noun("visit", "visits")}</span>
    <button class="ghost small end" autofocus on.click={watering.list_visits(none)}>
      <Icon name={icons.chevron_left}/>"All animals"
    </button>
  </div>
  <data_table.Table
    table={@table}
    label="Visits"
    empty="It made no visits."
    cards={false}
    class="times"
  >
    view cell(visit, field) {
      match field {
        "water" => <button
          class="plain row-link"
          aria-label="Go to the visit to {visit.water} at {clock(visit.arrival)}"
          aria-current={selection.track == track and playback.frame == visit.frame}
          on.click={
            selection.select(track)
            playback.seek(visit.frame)
          }
        >
          {visit.water}
        </button>
        "arrival" => "{clock(visit.arrival)}"
        "departure" => "{clock(visit.departure)}"
        "at_water" => <strong>{clock(visit.at_water)}</strong>
        "unseen" => <span class="muted">{clock(visit.unseen)}</span>
        else => if visit.is_cut_short { "Yes" } else { <span class="muted">"No"</span> }
      }
    }
  </data_table.Table>
}
