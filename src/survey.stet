// Decides which shapes are rare, and makes a finding of each.
import ./census { Census, Line }
import ./coincidence { Coincidence }
import ./events { Timeline }
import ./explain { Explanation, Usual }
import ./slips

// Unless the user gives a count, a shape is rare if it has one line in this many, or fewer.
const rare_share = 10_000

pub data Rules { rare_lines: Size, approved: Set<List<u8>> = Set(), window: Size = 0 }

pub type Status = approved | common | rare

pub data Finding {
  shape: List<u8>,
  lines: Int,
  first: Line,
  explanation: Explanation?,
  coincidences: List<Coincidence>,  // one for each event
}

pub data Survey {
  timelines: List<Timeline>,
  findings: List<Finding>,  // the rarest first, and then in the capture's order
}

// Rounds up, so that a shape with one line is rare in a capture of any length.
pub fn default_rare_lines(capture_lines: Size) -> Size {
  claim if capture_lines > 0 { result >= 1 }

  capture_lines.ceil_div(rare_share)
}

pub fn Rules.status(self, shape: [u8], lines: Int) -> Status {
  if @approved.has(shape) { :approved } else if lines <= @rare_lines { :rare } else { :common }
}

pub fn Survey.of(census: Census, rules: Rules) -> Survey {
  claim every finding in result.findings { not rules.approved.has(finding.shape) }
  claim every finding in result.findings {
    census.groups.get(finding.shape) is some(group)
      and group.lines <= rules.rare_lines
      and finding.lines == group.lines
      and finding.first == group.first
  }

  claim every shape, group in census.groups {
    if group.lines <= rules.rare_lines and not rules.approved.has(shape) {
      result.findings.any(finding => finding.shape == shape)
    }
  }

  claim every finding in result.findings {
    if finding.explanation is some(explanation) {
      slips.turn_into(explanation.slips, explanation.usual.shape, finding.shape)
    }
  }

  usuals = usual_shapes(census, rules)
  timelines = events.find(census, usuals.map(usual => usual.group), rules.window)
  by_event = coincidence.of_groups(census, timelines, rules.window)
  neighbors = census.neighbors()
  var found = List<Finding>(), at = 0
  for shape, group in census.groups {
    if rules.status(shape, group.lines) == :rare {
      found.push(Finding {
        shape,
        lines: group.lines,
        first: group.first,
        explanation: explain.nearest(shape, usuals, neighbors[at]),
        coincidences: by_event.map(by_group => by_group[at]),
      })
    }

    at += 1
  }

  Survey { timelines, findings: found.sorted_by(finding => finding.lines) }
}

fn usual_shapes(census: Census, rules: Rules) -> List<Usual> {
  var usuals = List<Usual>()
  for group in 0..census.groups.size {
    shape = census.groups.key_at(group)
    lines = census.groups.value_at(group).lines
    if rules.status(shape, lines) != :rare { usuals.push(Usual.new(group, shape, lines)) }
  }

  usuals
}
