// Gathers the findings into faults, by name, and judges the lines of each fault together.
import parallel
import ./census { Census }
import ./coincidence { Judgment }
import ./explain { Explanation }
import ./slip_words
import ./slips { Change }
import ./survey { Survey }

pub data Fault {
  name: Name,
  findings: List<Int>,      // positions among the flagged groups, with the most lines first
  burst_starts: List<Int>,  // the line numbers of the first few and the last few
  judgment: Judgment,
}

// Findings with the same name are one fault.
pub type Name = never_ended | stray_bytes | unexplained | slips(words: Text, moves_sign: Bool)

// Says whether these are some findings with this name, each of them once.
spec fn are_named(findings: [Int], name: Name, census: Census, survey: Survey) -> Bool {
  findings.size > 0 and every at in findings {
    0 <= at < survey.flagged.size
      and findings.count(it => it == at) == 1
      and name_of(census, survey, survey.flagged[at]) == name
  }
}

// Returns the faults in the report's order. They're judged by the survey's own events, so however
// many lines a fault has, none of them is read.
pub fn find(census: Census, survey: Survey) -> List<Fault> {
  // Every finding is in a fault, and nothing else is.
  claim every at in 0..survey.flagged.size {
    any fault in result { fault.findings.has(at) }
  }

  claim every fault in result { are_named(fault.findings, fault.name, census, survey) }

  // A finding is only in a fault of its own name, so it's in no other.
  claim every j, later in result {
    every i in 0..j { result[i].name != later.name }
  }

  claim every fault in result {
    fault.judgment.lines
      == fault.findings.sum(at => census.groups.value_at(survey.flagged[at]).lines)
  }

  // However noisy the cable is, it never buries another fault.
  claim every j in 1..result.size { result[j - 1].name is not :stray_bytes }

  by_name = findings_by_name(census, survey)
  var pool_of = List<u32?>.filled(census.groups.size, none)
  for pool in 0..by_name.size {
    for at in by_name.value_at(pool) { pool_of[survey.flagged[at]] = u32(pool) }
  }

  gathered =
    coincidence.gather_pools(census, pool_of, by_name.size, survey.timelines, survey.window)
  var faults = List.filled_by(by_name.size, pool => {
    findings = by_name.value_at(pool)
    groups = findings.map(at => survey.flagged[at])
    Fault {
      name: by_name.key_at(pool),
      findings,
      burst_starts: gathered.of(pool).burst_starts(),
      judgment: survey.judge(census, groups, gathered.of(pool).evidence),
    }
  })

  faults.sort_by(fault => (fault.tier(), -fault.judgment.lines, fault.burst_starts[0]))
  faults
}

fn findings_by_name(census: Census, survey: Survey) -> Map<Name, List<Int>> {
  claim every at in 0..survey.flagged.size {
    any pool in 0..result.size { result.value_at(pool).has(at) }
  }

  claim every name, findings in result { are_named(findings, name, census, survey) }

  names = parallel.map(survey.flagged, group => name_of(census, survey, group))
  var positions = List.filled_by(survey.flagged.size, at => at)
  positions.sort_by_int(at => -lines_at(census, survey, at))
  prove every at in 0..survey.flagged.size { positions.count(it => it == at) == 1 }
  by_name = positions.group_by(at => names[at])
  prove every at in 0..survey.flagged.size {
    by_name.get(names[at]) is some(found) and found.has(at)
  }

  prove every name, findings in by_name {
    every at in findings { findings.count(it => it == at) == 1 }
  } by {
    filter_keeps_counts(positions, names, name)
  }

  by_name
}

proof fn filter_keeps_counts(positions: [Int], names: [Name], name: Name) {
  decreases positions.size
  claim every at: Int {
    positions.filter(it => names.get(it) == name).count(it => it == at)
      == if names.get(at) == name { positions.count(it => it == at) } else { 0 }
  }

  if not positions.is_empty() { filter_keeps_counts(positions[1..], names, name) }
}

fn name_of(census: Census, survey: Survey, group: Int) -> Name {
  finding = survey.finding(census, group)
  Name.of(finding.shape, finding.explanation)
}

fn lines_at(census: Census, survey: Survey, at: Int) -> Int {
  census.groups.value_at(survey.flagged[at]).lines
}

// The lowest tier comes first in the report.
fn Fault.tier(self) -> Int {
  if @name is :stray_bytes { return 2 }

  coincides = @judgment.coincidences.any(it => it.verdict == :coincides)
  if coincides or @name is :slips(_, true) { 0 } else { 1 }
}

fn Name.of(shape: [u8], explanation: Explanation?) -> Name {
  found = explanation else {
    return if stray_symbols(shape) > 0 { :stray_bytes } else { :unexplained }
  }

  :slipped(made) = found.cause else return :never_ended
  if stray_symbols(shape) > stray_symbols(found.usual.shape) { return :stray_bytes }

  words = made.map(slip => slip_words.without_columns(slip.change)).join(" and ")
  :slips(words, made.any(slip => moves_sign(slip.change)))
}

pub fn Name.words(self) -> Str {
  match self {
    :never_ended => "a line never ended"
    :stray_bytes => "stray bytes"
    :unexplained => "unexplained"
    :slips(words, _) => words
  }
}

fn stray_symbols(shape: [u8]) -> Int { shape.count(symbol => symbol is 'C' | 'X') }

fn moves_sign(change: Change) -> Bool {
  change is :moved_right('+' | '-', _) | :moved_left('+' | '-', _)
}
