// The five numbers that she sets for a study, each by typing in a field.
import ./durations { LongestGap, Seconds, least_longest_gap, most_seconds }
import ./speed { Jitter, TopSpeed, least_top_speed, most_jitter, most_top_speed }
import ./study { Study }
import ./thousandths { Thousandths, thousandths, to_float }

pub table Dial   | label: Str           | noun: Str        | least: Thousandths | most: Thousandths {
  top_speed      | "Top speed (m/s)"    | "top speed"      | least_top_speed    | most_top_speed
  jitter         | "Jitter (m)"         | "Jitter"         | 0                  | most_jitter
  longest_gap    | "Longest gap (s)"    | "longest gap"    | least_longest_gap  | most_seconds
  longest_break  | "Longest break (s)"  | "longest break"  | 0                  | most_seconds
  shortest_visit | "Shortest visit (s)" | "shortest visit" | 0                  | most_seconds
}

pub fn Dial.value_in(self, study: Study) -> Thousandths {
  match self {
    :top_speed => study.limits.top_speed
    :jitter => study.jitter
    :longest_gap => study.limits.longest_gap
    :longest_break => study.settings.longest_break
    :shortest_visit => study.settings.shortest_visit
  }
}

// The study with what she typed, to three decimals. It's none if that's out of range.
pub fn Dial.set_in(self, take study: Study, typed: F64) -> Study? {
  // Only the Jitter's range is also tested before rounding, which would take -0.0004 for 0.
  if self == :jitter and not (to_float(@least) <= typed <= to_float(@most)) { return none }
  number = thousandths(typed)
  match self {
    :top_speed => study.limits.top_speed = try TopSpeed.of(number)
    :jitter => study.jitter = try Jitter.of(number)
    :longest_gap => study.limits.longest_gap = try LongestGap.of(number)
    :longest_break => study.settings.longest_break = try Seconds.of(number)
    :shortest_visit => study.settings.shortest_visit = try Seconds.of(number)
  }

  study
}

pub fn Dial.refusal(self) -> Text {
  unit = if self == :jitter { " m" } else { "" }
  "The {@noun} has to be from {to_float(@least)} to {@most.to_int(:down).with_commas()}{unit}."
}
