// Each animal has one color everywhere on the page. style.css has a class for each.
import ../rules/herd { Track }
import ../state/session

const coat_count = 12

// The number in a track's class, as in "coat-3". The pile's is 0.
pub fn coat(track: Track) -> Int {
  animal = session.herd.animals.get(track) else return 0
  1 + Int(animal.number) % coat_count
}

// A track's name, beside a dot of its color.
pub view Tag(track: Track) {
  <span class="tag coat-{coat(track)}">{session.label(track)}</span>
}
