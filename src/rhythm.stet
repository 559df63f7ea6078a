// Learns a device's usual period and delay from its newest files.
import server/store
import ./span { Length, Second, Span }

// Three files are enough to change the period, but the delay is noisier, and takes five.
const lengths_kept = 5
const delays_kept = 9

// `delay` is how long after its period's end a file usually arrives. Both are in seconds.
pub data Rhythm { period: Length, delay: Second }

// What's remembered of a device's newest files. The lists are oldest first.
pub type Habits {
  pub readonly newest_end: Second,
  lengths: List<Length>,
  delays: List<Second> = [],
  last_arrival: Second? = none,
} where lengths.size > 0

pub Habits is store.Row

// Returns the habits of a device that has one more file. `arrived` is none if an operator sent it,
// since that says nothing about the device's own delay.
pub fn learn(known: Habits?, period: Span, arrived: Second?) -> Habits {
  require Length.of(period.end - period.start) is not none

  // A file that's older than the device's newest teaches nothing, however late it is.
  claim if known is some(habits) and period.end <= habits.newest_end { result == habits }
  claim result.newest_end == max(period.end, known?.newest_end else 0)

  length = period.end - period.start
  var habits = match known {
    none => Habits { newest_end: period.end, lengths: [length] }
    some(past) if period.end <= past.newest_end => return copy past
    some(past) => {
      lengths = copy (past.lengths + [length]).last_items(lengths_kept)
      Habits { ..copy past, newest_end: period.end, lengths }
    }
  }

  if arrived is some(arrival) {
    // A device whose clock is fast seems to send before its period ends.
    habits.add_delay(max(arrival - period.end, 0), arrival)
  }

  habits
}

// Files that arrive together count once, so that catching up after an outage is a single outlier.
// It's the first that counts, which suits a device that always sends in batches. But a new device
// may begin with a backlog, so there it's the last.
fn Habits.add_delay(edit self, delay: Second, arrival: Second) {
  claim @newest_end == old @newest_end

  is_same_burst = @last_arrival is some(last) and 0 <= arrival - last < @rhythm().period / 2
  if not is_same_burst {
    @delays = copy (@delays + [delay]).last_items(delays_kept)
  } else if @delays.size == 1 {
    @delays = [delay]
  }

  @last_arrival = arrival
}

// The delay is a median. Between two middle values, it takes the shorter, which raises an alarm
// sooner.
pub fn Habits.rhythm(self) -> Rhythm {
  delay = if @delays.is_empty() { 0 } else { @delays.sorted()[(@delays.size - 1) / 2] }
  Rhythm { period: @period(), delay }
}

// A length that two of the last three files share is believed at once. Otherwise it's the median,
// since a restart cuts two files short. Between two middle values, it takes the longer, since a
// first file is often cut short too.
fn Habits.period(self) -> Length {
  latest = @lengths.last_items(3)
  latest.first_where(length => latest.count(it => it == length) >= 2)
    else @lengths.sorted()[@lengths.size / 2]
}
