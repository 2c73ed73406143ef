// The times and the visits that follow from the waters and her settings.
import widgets/toasts
import ../rules/recording { thousandths }
import ../rules/results
import ../rules/study { Study }
import ../rules/visits { Seconds, Settings, Survey }
import ./session
import ./shaping

// This is the slow part, so it's kept while only the tracks or the limits change.
live sites = shaping.current.sites_of(session.recording.points)

pub live survey = Survey {
  recording: session.recording,
  sites: @sites,
  longest_gap: session.limits.longest_gap,
  settings: session.current.settings,
}

pub live totals = results.totals(session.herd, session.paths, @survey, none)
pub live left_in_pile = results.left_in_pile(session.herd, session.paths, @survey, none)

pub fn set_longest_break(typed: F64) {
  longest_break = Seconds.of(thousandths(typed))
    else return toasts.show("The longest break has to be from 0 to 86,400.", kind: :warning)
  commit_settings(Settings { ..session.current.settings, longest_break })
}

pub fn set_shortest_visit(typed: F64) {
  shortest_visit = Seconds.of(thousandths(typed))
    else return toasts.show("The shortest visit has to be from 0 to 86,400.", kind: :warning)
  commit_settings(Settings { ..session.current.settings, shortest_visit })
}

fn commit_settings(settings: Settings) { session.commit(Study { ..session.current, settings }) }
