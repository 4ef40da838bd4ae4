// The rules in NOTES.md for what becomes of a count, for claims to use. They speak only of records
// and their numbers, with none of the sorting, searching and counting of gaps that `judge` does.
part of timeline

pub spec fn is_in_number_order(rows: [Row]) -> Bool {
  every later in 0..rows.size {
    every i in 0..later { rows[i].number < rows[later].number }
  }
}

// Each count once, with its fate.
pub spec fn by_the_rules(rows: [Row]) -> [Judged] { rows.filter_map(row => verdict(rows, row)) }

spec fn verdict(rows: [Row], row: Row) -> Judged? {
  match row.record {
    some(:count(count)) => Judged {
      count,
      fate: right_fate(rows, row.number, count, is_dark: false),
    }
    some(:dark(count)) => Judged { count, fate: right_fate(rows, row.number, count, is_dark: true) }
    some(:move(_) | :set(_, _, _)) | none => none
  }
}

spec fn right_fate(rows: [Row], number: Int, count: Count, is_dark: Bool) -> Fate {
  opaque
  last = last_event(rows, count.start)
  since = if last is some(row) { Int(row.number) } else { 0 }
  if not has_all_between(rows, min(since, number), max(since, number)) { return :waiting }

  match last?.record {
    some(:set(_, setting, prep)) => if not stays(
      rows,
      setting,
      prep,
      count.start + 1,
      count.start + count.duration,
    ) {
      :moving
    } else if is_dark {
      :dark
    } else {
      :light(setting, prep)
    }
    some(_) => :moving
    none => if not is_untouched(rows, count.start + count.duration) {
      :moving
    } else if is_dark {
      :dark
    } else {
      :unset
    }
  }
}

spec fn has_all_between(rows: [Row], low: Int, high: Int) -> Bool {
  every number in low + 1..high { has_number(rows, number) }
}

pub spec fn has_number(rows: [Row], number: Int) -> Bool {
  any row in rows { row.number == number }
}

// The last MOVE or SET up to this time.
spec fn last_event(rows: [Row], time: Int) -> Row? {
  claim if result is some(last) { rows.has(last) and is_event_by(last, time) }
  claim every row in rows {
    if is_event_by(row, time) { result is some(last) and not is_before(last, row) }
  }

  row = try rows.last()
  earlier = last_event(rows[..rows.size - 1], time)
  if is_event_by(row, time) and (earlier is not some(last) or is_before(last, row)) {
    row
  } else {
    earlier
  }
}

spec fn is_event_by(row: Row, time: Int) -> Bool { is_event(row.record) and time_of(row) <= time }

// Numbers only settle a tie.
spec fn is_before(one: Row, other: Row) -> Bool {
  time_of(one) < time_of(other) or (time_of(one) == time_of(other) and one.number < other.number)
}

// A count happens when it ends.
spec fn time_of(row: Row) -> Int {
  match row.record {
    some(:move(time) | :set(time, _, _)) => time
    some(:count(count) | :dark(count)) => count.start + count.duration
    none => 0
  }
}
