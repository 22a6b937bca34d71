// Finds the doubted shapes that first occur in a dip below zero. Doubted lines aren't read for
// events, so if a dip has no other lines, the events don't show that zero was crossed.
import parallel
import ./census { Census }
import ./history { Cursor, State }

// Says of each group whether it's doubted, and its first line reads below zero though the last
// trusted reading before that, if any, doesn't.
pub fn find(census: Census, is_doubted: [Bool]) -> List<Bool> {
  // This is none for a group that reads nothing.
  has_minus = parallel.filled_by(is_doubted.size, group => census.layout_of(group)?.has_minus)
  is_read = List.filled_by(is_doubted.size, at => not is_doubted[at] and has_minus[at] is not none)

  // Groups are in the order of their first lines, so each search stops where the last one began.
  var dips = List.filled(is_doubted.size, false)
  var cursor = Cursor.new(), searched = 0, was_below = false
  for group, doubted in is_doubted {
    if not doubted or has_minus[group] != true { continue }

    first = census.groups.value_at(group).first.number - 1
    if not is_below(cursor.state_at(census.sections, first), has_minus) { continue }

    if cursor.last_wanted(census.sections, is_read, searched, first) is some(state) {
      was_below = is_below(state, has_minus)
    }

    searched = first
    dips[group] = not was_below
  }

  dips
}

fn is_below(state: State, has_minus: [Bool?]) -> Bool {
  has_minus[state.group] == true and not state.is_zero
}
