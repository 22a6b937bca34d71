// Gathers the findings into faults, by name, and judges the lines of each fault together.
import parallel
import ./census { Census }
import ./classes { named }
import ./coincidence { Coincidence }
import ./explain { Explanation }
import ./slips { Change }
import ./survey { Survey }

pub data Fault {
  name: Name,
  findings: List<Int>,  // positions among the flagged groups, with the most lines first
  lines: Int,
  bursts: Int,
  burst_starts: List<Int>,          // the line numbers of the first few and the last few
  coincidences: List<Coincidence>,  // one for each event
}

// Findings with the same name are one fault.
pub type Name = never_ended | stray_bytes | unexplained | slips(words: Text, moves_sign: Bool)

// Returns the faults in the report's order. They're judged by the survey's own events, so however
// many lines a fault has, none of them is read.
pub fn find(census: Census, survey: Survey, window: Size) -> List<Fault> {
  names = parallel.map(survey.flagged, group => name_of(census, survey, group))
  var positions = List.filled_by(survey.flagged.size, at => at)
  positions.sort_by_int(at => -lines_at(census, survey, at))
  by_name = positions.group_by(at => names[at])

  var pool_of = List<u32?>.filled(census.groups.size, none)
  for pool in 0..by_name.size {
    for at in by_name.value_at(pool) { pool_of[survey.flagged[at]] = u32(pool) }
  }

  gathered = coincidence.gather_pools(census, pool_of, by_name.size, survey.timelines, window)
  var faults = List.filled_by(by_name.size, pool => {
    findings = by_name.value_at(pool)
    evidence = gathered.of(pool)
    Fault {
      name: by_name.key_at(pool),
      findings,
      lines: findings.sum(at => lines_at(census, survey, at)),
      bursts: evidence.bursts,
      burst_starts: gathered.burst_starts(pool),
      coincidences: survey.judge(census, evidence),
    }
  })

  faults.sort_by(fault => (fault.class(), -fault.lines, fault.burst_starts[0]))
  faults
}

fn name_of(census: Census, survey: Survey, group: Int) -> Name {
  finding = survey.finding(census, group)
  Name.of(finding.shape, finding.explanation)
}

fn lines_at(census: Census, survey: Survey, at: Int) -> Int {
  census.groups.value_at(survey.flagged[at]).lines
}

// The lowest class comes first.
fn Fault.class(self) -> Int {
  if @name is :stray_bytes { return 2 }
  if @name is :slips(_, true) or @coincidences.any(it => it.verdict == :coincides) { 0 } else { 1 }
}

fn Name.of(shape: [u8], explanation: Explanation?) -> Name {
  found = explanation else {
    return if stray_symbols(shape) > 0 { :stray_bytes } else { :unexplained }
  }

  if found.is_joined { return :never_ended }
  if stray_symbols(shape) > stray_symbols(found.usual.shape) { return :stray_bytes }

  words = found.slips.map(slip => without_columns(slip.change)).join(" and ")
  :slips(words, found.slips.any(slip => moves_sign(slip.change)))
}

pub fn Name.words(self) -> Str {
  match self {
    :never_ended => "a line never ended"
    :stray_bytes => "stray bytes"
    :unexplained => "unexplained"
    :slips(words, _) => words
  }
}

fn stray_symbols(shape: [u8]) -> Int { shape.count(symbol => symbol is 'C' | 'X') }

fn without_columns(change: Change) -> Text {
  match change {
    :extra(symbols) => "{named(symbols)} is extra"
    :missing(symbols) => "{named(symbols)} is missing"
    :replaced(usual, rare) => "{named(usual)} became {named(rare)}"
    :moved_right(symbol, _) | :moved_left(symbol, _) => "{named([symbol])} moved"
    :swapped(left, _, right) => "{named([left])} changed places with {named([right])}"
  }
}

fn moves_sign(change: Change) -> Bool {
  change is :moved_right('+' | '-', _) | :moved_left('+' | '-', _)
}
