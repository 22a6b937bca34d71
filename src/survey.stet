// Decides which shapes are rare, and makes a finding of each.
import ./census { Census, Line }

// Unless the user gives a count, a shape is rare if it has one line in this many, or fewer.
const rare_share = 10_000

pub data Rules { rare_lines: Size }

pub data Finding { shape: List<u8>, lines: Int, first: Line }

// Rounds up, so that a shape with one line is rare in a capture of any length.
pub fn default_rare_lines(capture_lines: Size) -> Size {
  claim if capture_lines > 0 { result >= 1 }

  capture_lines.ceil_div(rare_share)
}

pub fn Rules.is_rare(self, lines: Int) -> Bool { lines <= @rare_lines }

// Returns the findings with the rarest first. Ties keep the capture's order.
pub fn findings(census: Census, rules: Rules) -> List<Finding> {
  claim every shape, group in census.groups {
    if group.lines <= rules.rare_lines { result.any(finding => finding.shape == shape) }
  }

  claim every finding in result { finding.lines <= rules.rare_lines }

  var found = List<Finding>()
  for shape, group in census.groups {
    if rules.is_rare(group.lines) {
      found.push(Finding { shape, lines: group.lines, first: group.first })
    }
  }

  found.sorted_by(finding => finding.lines)
}
