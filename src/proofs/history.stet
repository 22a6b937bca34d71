// Why a section's runs still mean the same as it's changed.
part of history

spec fn Section.extends(self, earlier: Section) -> Bool {
  earlier.kinds.is_prefix_of(@kinds) and earlier.flickers.is_prefix_of(@flickers)
}

proof fn runs_are_kept(before: Section, after: Section, runs: [Run]) {
  require after.extends(before), before.flickers_of(runs) <= before.flickers.size
  require every run in runs { run.kind < before.kinds.size }
  decreases runs.size
  claim after.flickers_of(runs) == before.flickers_of(runs)
  claim after.states_of(runs) == before.states_of(runs)

  if runs.last() is some(last) {
    earlier = runs[..runs.size - 1]
    runs_are_kept(before, after, earlier)
    prove after.kind_of(last) == before.kind_of(last)
  }
}

proof fn run_is_pushed(before: Section, after: Section, run: Run) {
  require before.is_complete(), after.extends(before), after.runs == before.runs + [run]
  claim after.flickers_of(after.runs) == before.flickers.size + after.flickers_of([run])
  claim after.states() == before.states() + after.run_states(run, before.flickers.size)

  runs_are_kept(before, after, before.runs)
}

proof fn last_run_grows(before: Section, after: Section, added: [State]) {
  spec last = before.runs.size - 1

  require before.is_complete(), after.extends(before), last >= 0, after.runs.size == last + 1
  require after.runs[..last] == before.runs[..last]

  spec first_flicker = before.flickers_of(before.runs[..last])

  require after.run_states(after.runs[last], first_flicker)
    == before.run_states(before.runs[last], first_flicker) + added

  claim after.flickers_of(after.runs)
    == before.flickers.size
      - before.flickers_of([before.runs[last]])
      + after.flickers_of([after.runs[last]])
  claim after.states() == before.states() + added

  runs_are_kept(before, after, before.runs[..last])
}

proof fn steady_flicker_has_one_state(flicker: Flicker, lines: FlickerLines) {
  require flicker.has_only(lines), flicker.is_steady(lines)
  claim every line in 0..lines {
    has_bit(flicker.minus, line) == (flicker.minus != 0)
      and has_bit(flicker.nonzero, line) == (flicker.nonzero != 0)
  }

  prove flicker.changes().trailing_zeros()
    <= (flicker.minus ^ (flicker.minus >> 1)).trailing_zeros()
  prove flicker.changes().trailing_zeros()
    <= (flicker.nonzero ^ (flicker.nonzero >> 1)).trailing_zeros()

  bits_are_alike(flicker.minus, lines)
  bits_are_alike(flicker.nonzero, lines)
}

proof fn bits_are_alike(word: u64, lines: FlickerLines) {
  require (word >> lines) == 0, (word ^ (word >> 1)).trailing_zeros() + 1 >= lines
  claim every line in 0..lines { has_bit(word, line) == (word != 0) }

  prove word == 0 or word == (u64(1) << lines) - 1 by bits
}

proof fn runs_are_renumbered(before: Section, after: Section, groups: [u32], runs: [Run]) {
  require after.flickers == before.flickers, after.kinds.size == before.kinds.size
  require every at, kind in before.kinds {
    match (kind, after.kinds[at]) {
      (:steady(was), :steady(now)) => groups.get(was.group) == now.group
      (:flickering(was), :flickering(now)) =>
        groups.get(was.plus) == now.plus and groups.get(was.minus) == now.minus
      else => false
    }
  }

  require every run in runs { run.kind < before.kinds.size }
  decreases runs.size
  claim after.flickers_of(runs) == before.flickers_of(runs)
  claim are_regrouped(after.states_of(runs), before.states_of(runs), groups)

  if runs.last() is some(last) {
    earlier = runs[..runs.size - 1]
    runs_are_renumbered(before, after, groups, earlier)
    first_flicker = before.flickers_of(earlier)
    prove are_regrouped(
      after.run_states(last, first_flicker),
      before.run_states(last, first_flicker),
      groups,
    )
  }
}

pub proof fn sections_join(front: [Section], back: [Section], moved: [Section], groups: [u32]) {
  require are_consecutive(front), are_consecutive(back), moved.size == back.size
  require every at, section in moved {
    section.is_renumbered(back[at], states_in(front).size, groups)
  }

  decreases back.size
  claim are_regrouped(states_in(moved), states_in(back), groups)
  claim states_in(front + moved) == states_in(front) + states_in(moved)
  claim are_consecutive(front + moved)

  if back.size > 0 {
    last = back.size - 1
    sections_join(front, back[..last], moved[..last], groups)
    prove states_in(back) == states_in(back[..last]) + back[last].states()
  }
}

pub proof fn runs_add_up(sections: [Section]) {
  claim sections.sum(section => section.runs.sum(run => Int(run.lines))) == states_in(sections).size
}

pub proof fn one_more_bit(word: u64, bits: Size) {
  require bits < 63
  claim (word & ((u64(1) << (bits + 1)) - 1)).count_ones()
    == (word & ((u64(1) << bits) - 1)).count_ones() + Int(has_bit(word, bits))
}

// A section's states are among all of them, from its start.
pub proof fn section_is_in_place(sections: [Section], at: Size) {
  require are_consecutive(sections), at < sections.size

  spec (start, states) = (sections[at].start, sections[at].states())
  claim 0 <= start <= states_in(sections).size - states.size
    and states_in(sections)[start..start + states.size] == states
}

pub proof fn early_runs_come_first(section: Section, count: Size) {
  require count <= section.runs.size
  decreases section.runs.size - count
  claim section.states_of(section.runs[..count]).is_prefix_of(section.states())

  if count < section.runs.size { early_runs_come_first(section, count + 1) }
}
