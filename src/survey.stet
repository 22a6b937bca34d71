// Decides which shapes are rare, and makes a finding of each.
import ./census { Census, Line }
import ./coincidence { Coincidence }
import ./events { Timeline }
import ./explain { Explanation, Usual }
import ./slips

// Unless the user gives a count, a shape is rare if it has one line in this many, or fewer.
const rare_share = 10_000

pub data Rules { rare_lines: Size, approved: Set<List<u8>> = Set(), window: Size = 0 }

pub type Status = approved | common | rare

pub data Finding {
  shape: [u8],
  lines: Int,
  first: read Line,
  explanation: Explanation?,
  coincidences: List<Coincidence>,  // one for each event
}

// A noisy capture has thousands of findings, so each is made only when it's about to be shown.
pub type Survey {
  pub readonly timelines: List<Timeline>,
  pub readonly flagged: List<Int>,  // groups, the rarest first, and then in the capture's order
  usuals: List<Usual>,
  by_event: List<List<Coincidence>>,
  neighbors: List<List<Int>>,
}

// Rounds up, so that a shape with one line is rare in a capture of any length.
pub fn default_rare_lines(capture_lines: Size) -> Size {
  claim if capture_lines > 0 { result >= 1 }

  capture_lines.ceil_div(rare_share)
}

pub fn Rules.status(self, shape: [u8], lines: Int) -> Status {
  if @approved.has(shape) { :approved } else if lines <= @rare_lines { :rare } else { :common }
}

pub fn Survey.of(census: Census, rules: Rules) -> Survey {
  tested claim every group in result.flagged {
    0 <= group < census.groups.size
      and not rules.approved.has(census.groups.key_at(group))
      and census.groups.value_at(group).lines <= rules.rare_lines
  }

  tested claim every group in 0..census.groups.size {
    if census.groups.value_at(group).lines <= rules.rare_lines
        and not rules.approved.has(census.groups.key_at(group)) {
      result.flagged.has(group)
    }
  }

  usuals = usual_shapes(census, rules)
  timelines = events.find(census, usuals.map(usual => usual.group), rules.window)
  by_event = coincidence.of_groups(census, timelines, rules.window)
  var flagged = List<Int>()
  for group in 0..census.groups.size {
    lines = census.groups.value_at(group).lines
    if rules.status(census.groups.key_at(group), lines) == :rare { flagged.push(group) }
  }

  flagged.sort_by_int(group => census.groups.value_at(group).lines)
  Survey { timelines, flagged, usuals, by_event, neighbors: census.neighbors() }
}

// Makes the finding for one of the flagged groups.
pub fn Survey.finding(self, census: Census, group: Int) -> Finding {
  require 0 <= group < census.groups.size
  tested claim result.shape == census.groups.key_at(group)
  tested claim result.lines == census.groups.value_at(group).lines
  tested claim result.first == census.groups.value_at(group).first
  tested claim if result.explanation is some(explanation) {
    slips.turn_into(explanation.slips, explanation.usual.shape, result.shape)
  }

  shape = census.groups.key_at(group)
  Finding {
    shape,
    lines: census.groups.value_at(group).lines,
    first: census.groups.value_at(group).first,
    explanation: explain.nearest(shape, @usuals, @neighbors[group]),
    coincidences: @by_event.map(by_group => by_group[group]),
  }
}

fn usual_shapes(census: Census, rules: Rules) -> List<Usual> {
  var usuals = List<Usual>()
  for group in 0..census.groups.size {
    shape = census.groups.key_at(group)
    lines = census.groups.value_at(group).lines
    if rules.status(shape, lines) != :rare { usuals.push(Usual.new(group, shape, lines)) }
  }

  usuals
}
