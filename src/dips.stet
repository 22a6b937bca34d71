// Finds the flagged shapes that first occur in a dip below zero. Flagged lines aren't read for
// events, so if a dip has no other lines, the events don't show that zero was crossed.
import parallel
import ./census { Census }
import ./history { Cursor, State }

// Says of each group whether it's flagged, and its first line reads below zero though the last
// usual reading before that, if any, doesn't.
pub fn find(census: Census, is_flagged: [Bool]) -> List<Bool> {
  // This is none for a group that reads nothing.
  has_minus = parallel.filled_by(is_flagged.size, group => census.layout_of(group)?.has_minus)
  is_read = List.filled_by(is_flagged.size, at => not is_flagged[at] and has_minus[at] is not none)

  // Groups are in the order of their first lines, so each search stops where the last one began.
  var dips = List.filled(is_flagged.size, false)
  var cursor = Cursor.new(), searched = 0, was_below = false
  for group, flagged in is_flagged {
    if not flagged or has_minus[group] != true { continue }

    first = census.groups.value_at(group).first.number - 1
    if not is_below(cursor.state_at(census.sections, first), has_minus) { continue }

    if cursor.last_wanted(census.sections, is_read, searched, first) is some(state) {
      was_below = is_below(state, has_minus)
    }

    searched = first
    dips[group] = not was_below
  }

  dips
}

fn is_below(state: State, has_minus: [Bool?]) -> Bool {
  has_minus[state.group] == true and not state.is_zero
}
