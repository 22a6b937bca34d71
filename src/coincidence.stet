// Works out whether the lines of a shape gather near an event more than chance would have them.
import parallel
import ./census { Census }
import ./events { Event, Timeline }

// Lines coincide with an event if luck alone would do as well less often than this.
const max_chance = 0.01

const hands = 4

pub table Verdict | words: Str {
  no              | "no"
  by_chance       | "could be chance"
  coincides       | "coincides"
}

pub data Coincidence {
  event: Event,
  lines_near: Int,  // of this shape
  verdict: Verdict,
}

// What the lines of one group have shown. Lines that are close enough to be near the same event are
// one piece of evidence, a burst.
pub type Evidence {
  lines_near: [Int; 3] = [0; 3],  // by event
  bursts: Int = 0,
  end: Int = 0,  // the position after its last line
}

// The evidence for each group, which is empty unless the group is doubted. The groups are dealt out
// in turn to several hands, and each hand is gathered on a core of its own.
pub type Gathered { hands: List<List<Evidence>> }

pub fn Gathered.of(self, group: Size) -> Evidence { @hands[group % hands][group / hands] }

pub fn gather(census: Census, is_doubted: [Bool], timelines: [Timeline], window: Size) -> Gathered {
  Gathered {
    hands: parallel.filled_by(min(hands, is_doubted.size), hand => {
      is_wanted =
        List.filled_by(is_doubted.size, group => is_doubted[group] and group % hands == hand)
      gather_hand(census, is_wanted, timelines, window)
    }),
  }
}

fn gather_hand(
  census: Census,
  is_wanted: [Bool],
  timelines: [Timeline],
  window: Size,
) -> List<Evidence> {
  var hand = List.filled(is_wanted.size.ceil_div(hands), Evidence {}), next = [0; 3]
  for section in census.sections {
    section.each_stretch(is_wanted, (state, start, end) => {
      edit evidence = hand[state.group / hands]
      if evidence.bursts == 0 or start - evidence.end > 2 * window { evidence.bursts += 1 }
      evidence.end = end
      for timeline in timelines {
        event = Int(timeline.event)
        while timeline.near.get(next[event]) is some(stretch) and stretch.from < end {
          evidence.lines_near[event] += max(min(stretch.to, end) - max(stretch.from, start), 0)
          if stretch.to > end { break }
          next[event] += 1
        }
      }
    })
  }

  hand
}

pub fn Evidence.judge(self, timeline: Timeline, lines: Int, capture_lines: Int) -> Coincidence {
  lines_near = @lines_near[Int(timeline.event)]
  usual_share = F64(timeline.lines_near) / F64(capture_lines)
  verdict = verdict_on(F64(lines_near) / F64(lines), usual_share, @bursts)
  Coincidence { event: timeline.event, lines_near, verdict }
}

// Compares the share of a shape's lines that are near an event with the share of all lines. The
// chance that its bursts did that well by luck is at most the Chernoff bound.
fn verdict_on(share: F64, usual_share: F64, bursts: Int) -> Verdict {
  if share == 0.0 { return :no }
  if share <= usual_share { return :by_chance }

  divergence = surprise(share, usual_share) + surprise(1.0 - share, 1.0 - usual_share)
  if (-F64(bursts) * divergence).exp() < max_chance { :coincides } else { :by_chance }
}

fn surprise(seen: F64, expected: F64) -> F64 {
  if seen == 0.0 { 0.0 } else { seen * (seen / expected).ln() }
}
