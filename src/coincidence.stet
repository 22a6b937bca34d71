// Works out whether the lines of a shape gather near an event more than chance would have them.
import parallel
import ./census { Census }
import ./events { Event, Stretch, Timeline }

// Lines coincide with an event if luck alone would do as well less often than this.
const max_chance = 0.01

const hands = 4

// Where a burst begins is kept for this many of the first bursts, and as many of the last.
pub const end_bursts = 3
const kept_bursts = 2 * end_bursts

pub table Verdict | words: Str {
  no              | "no"
  hidden_dip      | "can't tell: its first line reads below zero"
  by_chance       | "could be chance"
  coincides       | "coincides"
}

pub data Coincidence {
  event: Event,
  lines_near: Int,  // of those that are judged
  bursts_near: Int,
  verdict: Verdict,
}

// What the lines of one pool have shown. Lines that are close enough to be near the same event are
// one piece of evidence, a burst.
pub type Evidence {
  pub readonly bursts: Int = 0,
  burst: Stretch = Stretch { from: 0, to: 0 },  // the latest
  hits: [Hits; 3] = [Hits {}; 3],               // by event
}

// How much of a pool is near one kind of event.
data Hits {
  lines: Int = 0,
  bursts: Int = 0,
  last_burst: Int = 0,  // the latest that's near, counting from 1

  // In how many places each burst would be near, added up. It's a whole number, so the sum is the
  // same however a burst's lines are cut into stretches.
  places: F64 = 0.0,
}

// The evidence for each pool, which is some flagged groups that are judged as one. The pools are
// dealt out in turn to several hands, and each hand is gathered on a core of its own.
pub type Gathered { hands: List<Hand> }

// Findings don't show where their bursts begin, and thousands of them are gathered faster without.
data Hand { evidence: List<Evidence>, starts: List<Starts> }

// The numbers of the lines at which the first few and the last few bursts begin.
type Starts = [Int; kept_bursts]

pub fn Gathered.of(self, pool: Size) -> Evidence { @hands[pool % hands].evidence[pool / hands] }

pub fn Gathered.burst_starts(self, pool: Size) -> [Int] {
  @hands[pool % hands].starts[pool / hands].first_items(@of(pool).bursts)
}

// Each group is its own pool, which is empty unless the group is flagged.
pub fn gather(census: Census, is_flagged: [Bool], timelines: [Timeline], window: Size) -> Gathered {
  pool_of =
    List.filled_by(is_flagged.size, group => if is_flagged[group] { u32(group) } else { none })
  gather_pools(census, pool_of, is_flagged.size, timelines, window, keeps_starts: false)
}

// `pool_of` has each group's pool, if it's in one.
pub fn gather_pools(
  census: Census,
  pool_of: [u32?],
  pools: Size,
  timelines: [Timeline],
  window: Size,
  keeps_starts: Bool = true,
) -> Gathered {
  size = pools.ceil_div(hands)
  Gathered {
    hands: parallel.filled_by(min(hands, pools), at => {
      is_wanted = pool_of.map(it => it is some(pool) and Int(pool) % hands == at)
      var hand = Hand {
        evidence: List.filled(size, Evidence {}),
        starts: List.filled(if keeps_starts { size } else { 0 }, [0; kept_bursts]),
      }

      hand.gather(census, is_wanted, pool_of, timelines, window)
      hand
    }),
  }
}

fn Hand.gather(
  edit self,
  census: Census,
  is_wanted: [Bool],
  pool_of: [u32?],
  timelines: [Timeline],
  window: Size,
) {
  var next = [0; 3]
  for section in census.sections {
    section.each_stretch(is_wanted, (state, start, end) => {
      at = Int(pool_of[state.group] else panic("a wanted group is in a pool")) / hands
      edit evidence = @evidence[at]
      evidence.add_lines(start, end, timelines, window, census.lines)
      if evidence.burst.from == start and edit @starts.get(at) is some(starts) {
        keep_start(edit starts, evidence.bursts, start + 1)
      }

      for timeline in timelines {
        event = Int(timeline.event)
        while timeline.near.get(next[event]) is some(stretch) and stretch.from < end {
          lines_near = min(stretch.to, end) - max(stretch.from, start)
          if lines_near > 0 { evidence.hits[event].add(lines_near, evidence.bursts) }
          if stretch.to > end { break }
          next[event] += 1
        }
      }
    })
  }
}

// Bursts count from 1.
fn keep_start(edit starts: Starts, burst: Int, line_number: Int) {
  if burst > kept_bursts {
    for at in end_bursts..kept_bursts - 1 { starts[at] = starts[at + 1] }
  }

  starts[min(burst, kept_bursts) - 1] = line_number
}

// Begins a burst with these lines, or makes the latest one longer.
inline fn Evidence.add_lines(
  edit self,
  start: Int,
  end: Int,
  timelines: [Timeline],
  window: Size,
  capture_lines: Int,
) {
  if @bursts == 0 or start - @burst.to > 2 * window {
    @bursts += 1
    @burst = Stretch { from: start, to: start }
  }

  for timeline in timelines {
    before = places_near(timeline, @burst.to - @burst.from, window, capture_lines)
    after = places_near(timeline, end - @burst.from, window, capture_lines)
    @hits[Int(timeline.event)].places += after - before
  }

  @burst.to = end
}

// In at most how many places a burst of this length would be near an event. It needs only to touch
// a cluster. Even with no window, a fault in either of an event's own two readings is near it.
inline fn places_near(timeline: Timeline, length: Int, window: Size, capture_lines: Int) -> F64 {
  if length == 0 { return 0.0 }

  reach = length - 1 + if window == 0 { 2 } else { 0 }
  min(F64(timeline.lines_near) + F64(timeline.clusters) * F64(reach), F64(capture_lines))
}

inline fn Hits.add(edit self, lines: Int, burst: Int) {
  @lines += lines
  @bursts += Int(burst != @last_burst)
  @last_burst = burst
}

pub fn Evidence.judge(self, event: Event, capture_lines: Int, begins_in_dip: Bool) -> Coincidence {
  hits = @hits[Int(event)]
  var verdict = verdict_on(hits.bursts, @bursts, hits.places / F64(capture_lines) / F64(@bursts))
  if verdict == :no and event == :zero and begins_in_dip { verdict = :hidden_dip }
  Coincidence { event, lines_near: hits.lines, bursts_near: hits.bursts, verdict }
}

// `usual_share` is the share of bursts that luck would put near the event. If they differ in
// length, they stray less far from that share than equal bursts would (Hoeffding, 1956).
fn verdict_on(near: Int, bursts: Int, usual_share: F64) -> Verdict {
  if near == 0 { return :no }
  if F64(near) <= usual_share * F64(bursts) { return :by_chance }
  if chance_of_at_least(near, bursts, usual_share) < max_chance { :coincides } else { :by_chance }
}

// The tail of the binomial distribution.
fn chance_of_at_least(hits: Int, tries: Int, share: F64) -> F64 {
  misses = tries - hits
  ln_ways = ln_factorial(tries) - ln_factorial(hits) - ln_factorial(misses)
  var exactly = (ln_ways + F64(hits) * share.ln() + F64(misses) * (1.0 - share).ln()).exp()
  var total = 0.0
  for count in hits..=tries {
    total += exactly
    exactly *= F64(tries - count) / F64(count + 1) * share / (1.0 - share)
  }

  total
}

fn ln_factorial(count: Int) -> F64 { F64(count + 1).ln_gamma() }
