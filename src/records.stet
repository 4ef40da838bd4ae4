// What a bench reports. The limits here are generous, and keep every total within an Int.
import ./optics { Setting }

pub const max_records = 200_000  // in one session

const name_characters =
  ascii_set_where(c => c is 'a'..='z' | 'A'..='Z' | '0'..='9' | '-' | '_' | '.')

// The name of a bench or a session.
pub type Name = Text where 1 <= it.size <= 64 and it.bytes.all(c => name_characters.has(c))

// A bench numbers each session's records from 1, in the order that they happened.
pub type Number = Int where 1 <= it <= max_records

// The number of one of the states that are prepared in a session.
pub type Prep = Int where 1 <= it <= 99

pub fn parse_prep(word: Str) -> Prep? { Prep.of(try word.parse_digits(10)) }

// A time in milliseconds on the bench's own clock, which may start anywhere, or be Unix time.
pub type BenchTime = Int where 0 <= it <= 100_000_000_000_000

pub type CountingTime = Int where 1 <= it <= 86_400_000  // in milliseconds, up to a day
pub type Clicks = Int where 0 <= it <= 1_000_000_000_000

// How often detectors A and B clicked, from `start` until just before the end.
pub data Count { start: BenchTime, duration: CountingTime, a: Clicks, b: Clicks }

pub fn Count.end(self) -> Int { @start + @duration }

// Whether some millisecond is in both counts.
pub spec fn overlap(one: Count, other: Count) -> Bool {
  max(one.start, other.start) < min(one.start + one.duration, other.start + other.duration)
}

pub spec fn are_apart(counts: [Count]) -> Bool {
  every later in 0..counts.size {
    every i in 0..later { not overlap(counts[i], counts[later]) }
  }
}

pub fn has_overlap(take counts: List<Count>) -> Bool {
  claim result == not are_apart(old counts)

  counts.sort_by_int(count => count.start)
  for next in 1..counts.size {
    invariant are_apart(counts[..min(next, counts.size)])

    if counts[next - 1].end() > counts[next].start { return true }
  }

  false
}

pub type Record =
  | move(BenchTime)                // The filter began to move.
  | set(BenchTime, Setting, Prep)  // The filter came to rest.
  | count(Count)
  | dark(Count)  // A background check, which is a count with the beam blocked.

// How a record is saved. A SET in preparation 1 has the form that it had before there were others.
pub type SavedRecord =
  | move(BenchTime)
  | set(BenchTime, Setting)
  | count(Count)
  | dark(Count)
  | set_prep(BenchTime, Setting, Prep)

pub Record is StandIn {
  fn stand_in(self) -> SavedRecord {
    match self {
      :move(time) => :move(time)
      :set(time, setting, 1) => :set(time, setting)
      :set(time, setting, prep) => :set_prep(time, setting, prep)
      :count(count) => :count(count)
      :dark(count) => :dark(count)
    }
  }

  fn from_stand_in(take saved: SavedRecord) -> Record? {
    match saved {
      :move(time) => :move(time)
      :set(time, setting) => :set(time, setting, 1)
      :set_prep(time, setting, prep) => :set(time, setting, prep)
      :count(count) => :count(count)
      :dark(count) => :dark(count)
    }
  }
}

// The count of a record that has one, whether or not the beam was blocked.
pub fn Record.clicks(self) -> Count? {
  match self {
    :count(count) | :dark(count) => count
    :move(_) | :set(_, _, _) => none
  }
}
