// Works out whether the lines of a shape gather near an event more than chance would have them.
import ./census { Census }
import ./events { Event, Timeline }

// Lines coincide with an event if luck alone would do as well less often than this.
const max_chance = 0.01

pub table Verdict | words: Str {
  no              | "no"
  by_chance       | "could be chance"
  coincides       | "coincides"
}

pub data Coincidence {
  event: Event,
  lines_near: Int,      // of this shape
  all_lines_near: Int,  // of the whole capture
  verdict: Verdict,
}

// Returns, for each event, how each group coincides with it.
pub fn of_groups(census: Census, timelines: [Timeline], window: Size) -> List<List<Coincidence>> {
  bursts = bursts_by_group(census, window)
  timelines.map(timeline => {
    all_lines_near = timeline.lines_near()
    usual_share = F64(all_lines_near) / F64(census.lines)
    near = lines_near_by_group(census, timeline)
    List.filled_by(near.size, group => {
      share = F64(near[group]) / F64(census.groups.value_at(group).lines)
      verdict = verdict_on(share, usual_share, bursts[group])
      Coincidence { event: timeline.event, lines_near: near[group], all_lines_near, verdict }
    })
  })
}

fn lines_near_by_group(census: Census, timeline: Timeline) -> List<Int> {
  var near = List.filled(census.groups.size, 0), next = 0, start = 0
  for run in census.runs {
    end = start + run.lines
    while timeline.near.get(next) is some(stretch) and stretch.from < end {
      near[run.group] += min(stretch.to, end) - max(stretch.from, start)
      if stretch.to > end { break }
      next += 1
    }

    start = end
  }

  near
}

// Lines that are close enough to be near the same event are one piece of evidence, a burst.
fn bursts_by_group(census: Census, window: Size) -> List<Int> {
  var bursts = List.filled(census.groups.size, 0), ends = List.filled(census.groups.size, 0)
  var start = 0
  for run in census.runs {
    if bursts[run.group] == 0 or start - ends[run.group] > 2 * window { bursts[run.group] += 1 }
    start += run.lines
    ends[run.group] = start
  }

  bursts
}

// Compares the share of a shape's lines that are near an event with the share of all lines. The
// chance that its bursts did that well by luck is at most the Chernoff bound.
fn verdict_on(share: F64, usual_share: F64, bursts: Int) -> Verdict {
  if share == 0.0 { return :no }
  if share <= usual_share { return :by_chance }

  divergence = surprise(share, usual_share) + surprise(1.0 - share, 1.0 - usual_share)
  if (-F64(bursts) * divergence).exp() < max_chance { :coincides } else { :by_chance }
}

fn surprise(seen: F64, expected: F64) -> F64 {
  if seen == 0.0 { 0.0 } else { seen * (seen / expected).ln() }
}
