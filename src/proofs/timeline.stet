// Why `judge` follows the rules in fates.stet, and why those are safe when records are missing.
part of timeline

// The events are just the rows' MOVEs and SETs, and those that tie are in the rows' order.
spec fn are_events_of(events: [Event], rows: [Row]) -> Bool {
  (every event in events { comes_from(event, rows) })
    and (every i in 0..rows.size {
      if is_event(rows[i].record) {
        any event in events { event.index == i }
      }
    })
    and every later in 0..events.size {
      every i in 0..later {
        events[i].time != events[later].time or events[i].index < events[later].index
      }
    }
}

spec fn comes_from(event: Event, rows: [Row]) -> Bool {
  0 <= event.index < rows.size
    and tells(rows[event.index].record, event)
    and event.gaps == gaps_at(rows, event.index)
}

spec fn number_at(rows: [Row], index: Int) -> Int {
  if 0 <= index < rows.size { rows[index].number } else { 0 }
}

spec fn gaps_at(rows: [Row], index: Int) -> Int { number_at(rows, index) - 1 - index }

proof fn gaps_grow(rows: [Row], from: Int, to: Int) {
  require is_in_number_order(rows), -1 <= from <= to < rows.size
  claim gaps_at(rows, from) <= gaps_at(rows, to)
  decreases to - from

  if from < to { gaps_grow(rows, from, to - 1) }
}

// Two rows have as many gaps below them just if no number between them is missing.
proof fn same_gaps(rows: [Row], from: Int, to: Int) {
  require is_in_number_order(rows), -1 <= from <= to < rows.size
  claim (gaps_at(rows, from) == gaps_at(rows, to))
    == has_all_between(rows, number_at(rows, from), number_at(rows, to))
  decreases to - from

  if from < to {
    same_gaps(rows, from, to - 1)
    gaps_grow(rows, from, to - 1)
  }
}

proof fn follows_rules(rows: [Row], events: [Event], index: Int, count: Count, is_dark: Bool) {
  require is_in_number_order(rows),
    is_in_time_order(events),
    are_events_of(events, rows),
    0 <= index < rows.size
  claim fate_of(events, count, is_dark, rows[index].number - 1 - index)
    == right_fate(rows, rows[index].number, count, is_dark)

  begun = events.partition_point(event => event.time <= count.start)
  at = if begun == 0 { -1 } else { events[begun - 1].index }
  prove every i in 0..events.size { (i < begun) == (events[i].time <= count.start) }
  prove last_event(rows, count.start) == if begun == 0 { none } else { some(rows[at]) }
  same_gaps(rows, min(at, index), max(at, index))
}

// Every record from the filter's last event to the count has arrived. Any with a lower number came
// before that event, and any with a higher one came after the count.
proof fn verdict_stands(arrived: [Row], sent: [Row], row: Row) {
  require is_in_number_order(sent), is_numbered_as_it_happened(sent), arrived.has(row)
  require every each in arrived { sent.has(each) }

  claim if verdict(arrived, row) is some(judged) and judged.fate is not :waiting {
    verdict(sent, row) == judged
  }

  if row.record is some(:count(count) | :dark(count)) {
    last = last_event(arrived, count.start)
    since = if last is some(event) { Int(event.number) } else { 0 }
    prove since < row.number
    if has_all_between(arrived, since, row.number) {
      prove every one in sent {
        every other in sent {
          if one.number == other.number { one == other }
        }
      }

      prove every each in sent {
        if since < each.number < row.number { arrived.has(each) }
      }

      prove last_event(sent, count.start) == last
      prove every number in since + 1..row.number { has_number(sent, number) }

      prove every each in sent {
        if count.start < time_of(each) < time_of(row) { arrived.has(each) }
      }
    }
  }
}

// A fate depends only on the filter's events, and on which numbers are missing.
proof fn verdict_ignores_other_counts(before: [Row], after: [Row], row: Row) {
  require only_adds_corrected_counts(before, after)

  claim verdict(before, row) == verdict(after, row)

  if row.record is some(:count(count) | :dark(count)) {
    same_last_event(before, after, count.start)
    prove every number: Int { has_number(before, number) == has_number(after, number) }
  }
}

proof fn same_last_event(before: [Row], after: [Row], time: Int) {
  require only_adds_corrected_counts(before, after)
  claim last_event(before, time) == last_event(after, time)
  decreases before.size

  if before.size > 0 {
    same_last_event(before[..before.size - 1], after[..after.size - 1], time)
  }
}
