// Works out whether the lines of a shape gather near an event more than chance would have them.
import parallel
import ./census { Census }
import ./events { Event, Stretch, Timeline }

// Lines coincide with an event if luck alone would do as well less often than this.
const max_chance = 0.01

const hands = 4

// Where a burst begins is kept for this many of the first bursts, and as many of the last.
pub const end_bursts = 3
const kept_bursts = 2 * end_bursts

pub table Verdict | words: Str {
  no              | "no"
  hidden_dip      | "can't tell: its first line reads below zero"
  by_chance       | "could be chance"
  coincides       | "coincides"
}

pub data Coincidence {
  event: Event,
  lines_near: Int,  // of those that are judged
  bursts_near: Int,
  verdict: Verdict,
}

// What's made of the lines of a finding or a fault.
pub data Judgment {
  lines: Int,
  bursts: Int,
  coincidences: List<Coincidence>,  // one for each event
}

// What the lines of a group or a pool have shown. Lines that are close enough to be near the same
// event are one piece of evidence, a burst.
pub type Evidence {
  pub readonly bursts: Int = 0,
  burst: Stretch = Stretch { from: 0, to: 0 },  // the latest
  hits: [Hits; 3] = [Hits {}; 3],               // by event
}

// How much of the evidence is near one kind of event.
data Hits {
  lines: Int = 0,
  bursts: Int = 0,
  last_burst: Int = 0,  // the latest that's near, counting from 1

  // In how many places each burst would be near, added up. It's a whole number, so the sum is the
  // same however a burst's lines are cut into stretches.
  places: F64 = 0.0,
}

// Some flagged groups that are judged as one. A lone group has just its Evidence, since a finding
// doesn't show where its bursts begin, and thousands of them are gathered faster without.
pub type Pool {
  pub readonly evidence: Evidence = Evidence {},
  starts: [Int; kept_bursts] = [0; kept_bursts],
}

// The numbers of the lines at which the first few and the last few bursts begin.
pub fn Pool.burst_starts(self) -> [Int] { @starts.first_items(@evidence.bursts) }

// The items are dealt out in turn to several hands, and each hand is gathered on a core of its own.
pub type Gathered<T> { hands: List<List<T>> }

pub fn Gathered.of(self, at: Size) -> read T { @hands[at % hands][at / hands] }

// Returns the evidence of each group, which is empty unless the group is flagged.
pub fn gather_groups(
  census: Census,
  is_flagged: [Bool],
  timelines: [Timeline],
  window: Size,
) -> Gathered<Evidence> {
  item_of =
    List.filled_by(is_flagged.size, group => if is_flagged[group] { u32(group) } else { none })
  sweep = Sweep { timelines, window, capture_lines: census.lines }
  gather(census, item_of, is_flagged.size, Evidence {}, sweep)
}

// `pool_of` has each group's pool, if it's in one.
pub fn gather_pools(
  census: Census,
  pool_of: [u32?],
  pools: Size,
  timelines: [Timeline],
  window: Size,
) -> Gathered<Pool> {
  gather(census, pool_of, pools, Pool {}, Sweep { timelines, window, capture_lines: census.lines })
}

// Follows the events from the start of the capture to its end.
data Sweep {
  timelines: [Timeline],
  window: Size,
  capture_lines: Int,
  next: [Int; 3] = [0; 3],  // for each event, the first stretch that hasn't been passed
}

// Takes its lines in the capture's order.
trait Gatherer {
  add_lines(edit self, start: Int, end: Int, edit sweep: Sweep)
}

fn gather<T: Gatherer + Copy>(
  census: Census,
  item_of: [u32?],
  items: Size,
  empty: T,
  from_start: Sweep,
) -> Gathered<T> {
  Gathered {
    hands: parallel.filled_by(min(hands, items), at => {
      is_wanted = item_of.map(it => it is some(item) and Int(item) % hands == at)
      var hand = List.filled(items.ceil_div(hands), empty), sweep = from_start
      for section in census.sections {
        section.each_stretch(is_wanted, (state, start, end) => {
          item = item_of[state.group] else panic("a wanted group has an item")
          hand[Int(item) / hands].add_lines(start, end, edit sweep)
        })
      }

      hand
    }),
  }
}

Evidence is Gatherer {
  inline fn add_lines(edit self, start: Int, end: Int, edit sweep: Sweep) {
    @add_to_burst(start, end, sweep)
    for timeline in sweep.timelines {
      event = Int(timeline.event)
      while timeline.near.get(sweep.next[event]) is some(stretch) and stretch.from < end {
        lines_near = min(stretch.to, end) - max(stretch.from, start)
        if lines_near > 0 { @hits[event].add(lines_near, @bursts) }
        if stretch.to > end { break }
        sweep.next[event] += 1
      }
    }
  }
}

Pool is Gatherer {
  inline fn add_lines(edit self, start: Int, end: Int, edit sweep: Sweep) {
    @evidence.add_lines(start, end, edit sweep)
    if @evidence.burst.from == start { keep_start(edit @starts, @evidence.bursts, start + 1) }
  }
}

// Bursts count from 1.
fn keep_start(edit starts: [Int; kept_bursts], burst: Int, line_number: Int) {
  if burst > kept_bursts {
    for at in end_bursts..kept_bursts - 1 { starts[at] = starts[at + 1] }
  }

  starts[min(burst, kept_bursts) - 1] = line_number
}

// Begins a burst with these lines, or makes the latest one longer.
inline fn Evidence.add_to_burst(edit self, start: Int, end: Int, sweep: Sweep) {
  if @bursts == 0 or start - @burst.to > 2 * sweep.window {
    @bursts += 1
    @burst = Stretch { from: start, to: start }
  }

  for timeline in sweep.timelines {
    before = sweep.places_near(timeline, @burst.to - @burst.from)
    after = sweep.places_near(timeline, end - @burst.from)
    @hits[Int(timeline.event)].places += after - before
  }

  @burst.to = end
}

// In at most how many places a burst of this length would be near an event. It needs only to touch
// a cluster. Even with no window, a fault in either of an event's own two readings is near it.
inline fn Sweep.places_near(self, timeline: Timeline, length: Int) -> F64 {
  if length == 0 { return 0.0 }

  reach = length - 1 + if @window == 0 { 2 } else { 0 }
  min(F64(timeline.lines_near) + F64(timeline.clusters) * F64(reach), F64(@capture_lines))
}

inline fn Hits.add(edit self, lines: Int, burst: Int) {
  @lines += lines
  @bursts += Int(burst != @last_burst)
  @last_burst = burst
}

pub fn Evidence.judge(self, event: Event, capture_lines: Int, begins_in_dip: Bool) -> Coincidence {
  hits = @hits[Int(event)]
  lucky_share = hits.places / F64(capture_lines) / F64(@bursts)
  verdict =
    verdict_on(hits.bursts, @bursts, lucky_share, may_be_hidden: event == :zero and begins_in_dip)
  Coincidence { event, lines_near: hits.lines, bursts_near: hits.bursts, verdict }
}

// `lucky_share` is the share of bursts that luck would put near the event. If they differ in
// length, they stray less far from that share than equal bursts would (Hoeffding, 1956). An event
// may be hidden if only these lines could have shown it.
fn verdict_on(near: Int, bursts: Int, lucky_share: F64, may_be_hidden: Bool = false) -> Verdict {
  if near == 0 {
    return if may_be_hidden { :hidden_dip } else { :no }
  }

  if F64(near) <= lucky_share * F64(bursts) { return :by_chance }
  if chance_of_at_least(near, bursts, lucky_share) < max_chance { :coincides } else { :by_chance }
}

// The tail of the binomial distribution.
fn chance_of_at_least(hits: Int, tries: Int, share: F64) -> F64 {
  misses = tries - hits
  ln_ways = ln_factorial(tries) - ln_factorial(hits) - ln_factorial(misses)
  var exactly = (ln_ways + F64(hits) * share.ln() + F64(misses) * (1.0 - share).ln()).exp()
  var total = 0.0
  for count in hits..=tries {
    total += exactly
    exactly *= F64(tries - count) / F64(count + 1) * share / (1.0 - share)
  }

  total
}

fn ln_factorial(count: Int) -> F64 { F64(count + 1).ln_gamma() }
