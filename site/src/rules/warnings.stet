// What she has to be told after an edit by hand, which may go against a ruling or the top speed.
import ./herd { Herd }
import ./speed { Jitter, TopSpeed, is_leap }

pub fn count_withdrawn(before: Herd, after: Herd) -> Int {
  claim result
    == before.confirmed.count(ruling => not after.confirmed.has(ruling))
      + before.forbidden.count(ruling => not after.forbidden.has(ruling))

  (confirmed, forbidden) = (Set.of(after.confirmed), Set.of(after.forbidden))
  before.confirmed.count(ruling => not confirmed.has(ruling))
    + before.forbidden.count(ruling => not forbidden.has(ruling))
}

// An edit confirms each step that it makes, so the new steps are the newly confirmed joins.
pub fn has_new_leap(before: Herd, after: Herd, top_speed: TopSpeed, jitter: Jitter) -> Bool {
  claim result == any join in after.confirmed {
    not before.confirmed.has(join)
      and is_leap(
        after.point(join.from),
        after.point(join.to),
        after.recording.rate,
        top_speed,
        jitter,
      )
  }

  earlier = Set.of(before.confirmed)
  after.confirmed.any(
    join => not earlier.has(join)
      and is_leap(
        after.point(join.from),
        after.point(join.to),
        after.recording.rate,
        top_speed,
        jitter,
      )
  )
}
