// Decides which shapes are flagged, and makes a finding of each. A shape is flagged if it's rare or
// suspect, and isn't approved. The capture's other shapes are usual, and so are their lines.
import ./census { Census, Line, Neighbors }
import ./coincidence { Evidence, Gathered, Judgment }
import ./dips
import ./events { Event, Timeline }
import ./explain { Explanation, Usual }
import ./plain_events { Readings }

// Unless the user gives a count, a shape is rare if it has one line in this many, or fewer.
const rare_share = 10_000

pub data Rules {
  rare_lines: Size,
  approved: Set<List<u8>> = Set(),
  suspect: Set<List<u8>>? = none,  // the report says that there's a list, even if it's empty
  window: Size = 0,
}

pub type Status = approved | common | flagged

pub data Finding { shape: [u8], first: read Line, explanation: Explanation?, judgment: Judgment }

// A noisy capture has thousands of findings, so each is made only when it's about to be shown.
pub type Survey {
  pub readonly window: Size,
  pub readonly timelines: List<Timeline>,
  pub readonly flagged: List<Int>,  // groups, the rarest first, and then in the capture's order
  usuals: List<Usual>,
  evidence: Gathered<Evidence>,  // by group
  neighbors: List<Neighbors>,    // by group
  begins_in_dip: List<Bool>,     // by group
}

// Rounds up, so that a shape with one line is rare in a capture of any length.
pub fn default_rare_lines(capture_lines: Size) -> Size {
  claim if capture_lines > 0 { result >= 1 }
  claim (result - 1) * 10_000 < capture_lines <= result * 10_000

  capture_lines.ceil_div(rare_share)
}

// A suspect shape is rare however many lines it has, but an approved one is never flagged.
pub fn Rules.status(self, shape: [u8], lines: Int) -> Status {
  if @approved.has(shape) { return :approved }
  if lines <= @rare_lines or @suspect?.has(shape) == true { :flagged } else { :common }
}

pub spec fn Rules.suspects(self, shape: [u8]) -> Bool {
  @suspect is some(listed) and listed.has(shape)
}

// Says whether a group is suspect or has too few lines, and its shape isn't approved.
pub spec fn deserves_finding(census: Census, rules: Rules, group: Int) -> Bool {
  0 <= group < census.groups.size
    and (census.groups.value_at(group).lines <= rules.rare_lines
      or rules.suspects(census.groups.key_at(group)))
    and not rules.approved.has(census.groups.key_at(group))
}

// Says whether this is one of the census's shapes, with its own count, and is common or approved.
pub spec fn is_usual(census: Census, rules: Rules, usual: Usual) -> Bool {
  0 <= usual.group < census.groups.size
    and usual.shape == census.groups.key_at(usual.group)
    and usual.lines == census.groups.value_at(usual.group).lines
    and ((usual.lines > rules.rare_lines and not rules.suspects(usual.shape))
      or rules.approved.has(usual.shape))
}

pub fn Survey.of(census: Census, rules: Rules) -> Survey {
  proved require census.has_history()

  // The groups that deserve a finding are flagged, and no others.
  claim every group in result.flagged { deserves_finding(census, rules, group) }
  claim every group in 0..census.groups.size {
    if deserves_finding(census, rules, group) { result.flagged.has(group) }
  }

  // The rarest come first, and then the earliest, so none is flagged twice.
  claim every j, later in result.flagged {
    every i in 0..j {
      earlier = result.flagged[i]
      (few, more) = (census.groups.value_at(earlier).lines, census.groups.value_at(later).lines)
      few < more or (few == more and earlier < later)
    }
  }

  claim every usual in result.usuals { is_usual(census, rules, usual) }

  // A flagged line is never its own evidence: the events are those of the usual lines.
  spec should_be_flagged =
    range_list(0, census.groups.size).map(group => deserves_finding(census, rules, group))
  claim result.window == rules.window
  claim result.timelines.map(timeline => timeline.event) == [Event.zero, :range, :unit]
  claim every timeline in result.timelines {
    Readings.of(census, should_be_flagged, rules.window).bear_out(timeline)
  }

  var flagged = List<Int>()
  var usuals = List<Usual>()
  var is_flagged = List.filled(census.groups.size, false)
  for group in 0..census.groups.size {
    invariant every earlier in flagged { earlier < group }
    invariant every j, later in flagged {
      every i in 0..j { flagged[i] < later }
    }

    shape = census.groups.key_at(group)
    lines = census.groups.value_at(group).lines
    if rules.status(shape, lines) == :flagged {
      flagged.push(group)
      is_flagged[group] = true
    } else {
      usuals.push(Usual.new(group, shape, lines))
    }
  }

  flagged.sort_by_int(group => census.groups.value_at(group).lines)
  prove is_flagged == should_be_flagged
  timelines = events.find(census, is_flagged, rules.window)
  evidence = coincidence.gather_groups(census, is_flagged, timelines, rules.window)
  begins_in_dip = dips.find(census, is_flagged)
  Survey {
    window: rules.window,
    timelines,
    flagged,
    usuals,
    evidence,
    neighbors: census.neighbors(),
    begins_in_dip,
  }
}

// Makes the finding for one of the flagged groups.
pub fn Survey.finding(self, census: Census, group: Int) -> Finding {
  require 0 <= group < census.groups.size
  claim result.shape == census.groups.key_at(group)
  claim result.judgment.lines == census.groups.value_at(group).lines
  claim result.first == census.groups.value_at(group).first
  claim if result.explanation is some(explanation) {
    @usuals.has(explanation.usual) and explanation.accounts_for(result.shape)
  }

  shape = census.groups.key_at(group)
  Finding {
    shape,
    first: census.groups.value_at(group).first,
    explanation: explain.nearest(shape, @usuals, @neighbors[group].groups()),
    judgment: @judge_group(census, group),
  }
}

pub fn Survey.judge_group(self, census: Census, group: Int) -> Judgment {
  claim result.lines == census.groups.value_at(group).lines

  @judge(census, [group], @evidence.of(group))
}

// Judges the lines of these groups as one, by the evidence that was gathered from them all.
pub fn Survey.judge(self, census: Census, groups: [Int], evidence: Evidence) -> Judgment {
  claim result.lines == groups.sum(group => census.groups.value_at(group).lines)

  earliest = groups.min() else panic("there's a group to judge")
  begins_in_dip = @begins_in_dip[earliest]
  Judgment {
    lines: groups.sum(group => census.groups.value_at(group).lines),
    bursts: evidence.bursts,
    coincidences: @timelines.map(it => evidence.judge(it.event, census.lines, begins_in_dip)),
  }
}

// A finding never slipped from a rare or suspect shape, or from an approved one that the census
// doesn't have.
pub proof fn slips_are_from_usual_shapes(census: Census, rules: Rules, group: Int) {
  require census.has_history(), 0 <= group < census.groups.size
  claim if Survey.of(census, rules) returns survey
      and survey.finding(census, group) returns finding
      and finding.explanation is some(explanation) {
    is_usual(census, rules, explanation.usual)
  }
}

// A suspect list hides no finding, and flags no shape that the user left off it or approved. Any
// other shape on it is flagged, whatever its count.
pub proof fn suspects_flag_only_themselves(census: Census, rules: Rules, listed: Set<List<u8>>) {
  require census.has_history(), rules.suspect is none
  claim if Survey.of(census, rules) returns without_list
      and Survey.of(census, Rules { ..rules, suspect: listed }) returns with_list {
    every group in 0..census.groups.size {
      shape = census.groups.key_at(group)
      if listed.has(shape) and not rules.approved.has(shape) {
        with_list.flagged.has(group)
      } else {
        with_list.flagged.has(group) == without_list.flagged.has(group)
      }
    }
  }
}
