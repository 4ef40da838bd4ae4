// Where a session's filter was at each moment, and so which counts can be used.
part fates, proofs/timeline

import ./optics { Setting }
import ./records { BenchTime, Count, Number, Prep, Record }

// A number that isn't missing. It has a saved record, or none if it stands refused, which means
// that all that came under it was a count that overlapped. A session's rows are in the order of
// their numbers.
pub data Row { number: Number, record: Record? }

pub fn Row.clicks(self) -> Count? { (try @record).clicks() }

// What becomes of a count.
pub type Fate =
  | light(Setting, Prep)  // It measures this preparation's light at this setting.
  | dark                  // It measures the background.
  | moving                // It's left out, since the filter moved during it.
  | unset                 // It's left out, since no setting came before it.
  | waiting               // A record that hasn't arrived might say that the filter moved.

pub data Judged { count: Count, fate: Fate }

type Position = unset | moving | at(Setting, Prep)

// `gaps` is how many records with lower numbers are missing, and `index` is its place in the rows.
data Event { time: BenchTime, position: Position, gaps: Int, index: Int }

pub fn judge(rows: [Row]) -> List<Judged> {
  // Each count gets the fate that NOTES.md gives it. The claims below are about the harm that those
  // rules must never do, and don't use them.
  claim if is_in_number_order(rows) { result == by_the_rules(rows) }

  // **Once.** Each count gets one fate, and nothing else does.
  claim result.map(judged => judged.count) == rows.filter_map(row => row.clicks())

  // **Moving.** A count measures a setting and a preparation only if a SET named both, and nothing
  // changed either until the count's end.
  claim every judged in result {
    if judged.fate is :light(setting, prep) { was_at(rows, setting, prep, judged.count, grace: 1) }
  }

  // No move begins during a background check that's used, and neither kind is taken for the other.
  claim every judged in result {
    if judged.fate is :dark { rows.any(row => row.record == some(:dark(judged.count))) }
  }

  claim every judged in result {
    if judged.fate is :light(_, _) { rows.any(row => row.record == some(:count(judged.count))) }
  }

  claim every judged in result {
    every row in rows {
      if judged.fate is :dark and row.record is some(:move(time)) {
        not (judged.count.start < time < judged.count.start + judged.count.duration)
      }
    }
  }

  // Nor had a move begun earlier, unless the filter came to rest in time.
  claim every judged in result {
    every row in rows {
      if judged.fate is :dark and row.record is some(:move(time)) and time <= judged.count.start {
        rows.any(
          other => other.record is some(:set(rest, _, _)) and time <= rest <= judged.count.start
        )
      }
    }
  }

  // A background check is used if the filter was never touched before it ended.
  claim if is_whole(rows) {
    every row in rows {
      if row.record is some(:dark(count)) and is_untouched(rows, count.start + count.duration) {
        result.has(Judged { count, fate: :dark })
      }
    }
  }

  // **Waiting.** No count is held back unless a record is missing.
  claim if is_whole(rows) { result.all(judged => judged.fate is not :waiting) }

  // **All others.** When no record is missing, every such count is used.
  claim if is_whole(rows) {
    every judged in result {
      every setting: Setting {
        every prep: Prep {
          if was_at(rows, setting, prep, judged.count, grace: 0) {
            judged.fate == :light(setting, prep) or judged.fate is :dark
          }
        }
      }
    }
  }

  events = filter_events(rows)
  var judged = List<Judged>()
  for index, row in rows {
    invariant if is_in_number_order(rows) {
      judged == rows[..index].filter_map(each => verdict(rows, each))
    }

    count = row.clicks() else continue
    fate =
      fate_of(events, count, is_dark: row.record is some(:dark(_)), gaps: row.number - 1 - index)
    prove if is_in_number_order(rows) {
      fate == right_fate(rows, row.number, count, row.record is some(:dark(_)))
    } by {
      follows_rules(rows, events, index, count, row.record is some(:dark(_)))
    }

    judged.push(Judged { count, fate })
  }

  judged
}

// **Losses.** A count is held back while a missing record might be its move. That is, if the bench
// numbers its records in the order that they happen, a count that isn't waiting already has the
// fate that it will have once the others arrive, whatever they say.
pub proof fn late_arrivals_change_no_fate(arrived: [Row], sent: [Row]) {
  require is_in_number_order(arrived), is_in_number_order(sent), is_numbered_as_it_happened(sent)
  require every row in arrived { sent.has(row) }

  claim every judged in judge(arrived) { judged.fate is :waiting or judge(sent).has(judged) }

  prove every row in arrived {
    if verdict(arrived, row) is some(judged) and judged.fate is not :waiting {
      verdict(sent, row) == judged
    }
  } by {
    verdict_stands(arrived, sent, row)
  }
}

// **Refusals.** When counts take refused numbers, whatever their times, no other count's fate
// changes. Only a MOVE or a SET can do that.
pub proof fn corrected_counts_change_no_fate(before: [Row], after: [Row]) {
  require is_in_number_order(before), only_adds_corrected_counts(before, after)

  claim every judged in judge(before) { judge(after).has(judged) }

  prove every row in before {
    if verdict(before, row) is some(judged) { after.has(row) and verdict(after, row) == judged }
  } by {
    verdict_ignores_other_counts(before, after, row)
  }
}

// These go by time and not by number, so a move still counts if it's reported after the count that
// it spoiled. The sort is stable, so numbers settle a tie.
fn filter_events(rows: [Row]) -> List<Event> {
  claim is_in_time_order(result)
  claim are_events_of(result, rows)
  claim every row in rows {
    if is_event(row.record) {
      any event in result { tells(row.record, event) }
    }
  }

  claim every event in result {
    any row in rows { tells(row.record, event) }
  }

  claim if is_whole(rows) {
    every event in result { event.gaps == 0 }
  }

  var events = List<Event>()
  for index, row in rows {
    gaps = row.number - 1 - index
    match row.record {
      some(:move(time)) => events.push(Event { time, position: :moving, gaps, index })
      some(:set(time, setting, prep)) =>
        events.push(Event { time, position: :at(setting, prep), gaps, index })
      some(:count(_) | :dark(_)) | none => {}
    }
  }

  events.sort_by_int(event => event.time)
  events
}

fn fate_of(events: [Event], count: Count, is_dark: Bool, gaps: Int) -> Fate {
  proved require is_in_time_order(events)

  begun = events.partition_point(event => event.time <= count.start)

  // Most counts end before the next event, which saves a second search.
  is_quiet = begun == events.size or events[begun].time >= count.end()
  ended = if is_quiet { begun } else { events.partition_point(event => event.time < count.end()) }
  latest = if begun == 0 {
    Event { time: 0, position: :unset, gaps: 0, index: -1 }
  } else {
    events[begun - 1]
  }

  // A record that's missing from before the latest event can't matter, so one loss doesn't hold up
  // the rest of the session.
  if gaps != latest.gaps { return :waiting }

  // A bench may repeat the setting and the preparation that it's already at, which isn't a move.
  if events[begun..ended].any(event => event.position != latest.position) { return :moving }

  match latest.position {
    :moving => :moving
    :at(setting, prep) => if is_dark { :dark } else { :light(setting, prep) }
    :unset => if is_dark { :dark } else { :unset }
  }
}

// ## Terms for the claims

// No record is missing, though any number of them may have been refused.
spec fn is_whole(rows: [Row]) -> Bool {
  every i in 0..rows.size { rows[i].number == i + 1 }
}

spec fn only_adds_corrected_counts(before: [Row], after: [Row]) -> Bool {
  before.size == after.size and every i in 0..before.size {
    before[i] == after[i]
      or (before[i].number == after[i].number
        and before[i].record is none
        and not is_event(after[i].record))
  }
}

spec fn is_numbered_as_it_happened(rows: [Row]) -> Bool {
  every one in rows {
    every other in rows {
      if one.number < other.number and one.record is not none and other.record is not none {
        time_of(one) <= time_of(other)
      }
    }
  }
}

// Some SET named this setting and preparation by the count's start, and nothing changed them from
// then until the count's end. A `grace` of 1 overlooks other events in the SET's own millisecond.
spec fn was_at(rows: [Row], setting: Setting, prep: Prep, count: Count, grace: Int) -> Bool {
  any row in rows {
    row.record is some(:set(time, reached, named))
      and reached == setting
      and named == prep
      and time <= count.start
      and stays(rows, setting, prep, time + grace, count.start + count.duration)
  }
}

spec fn stays(rows: [Row], setting: Setting, prep: Prep, from: Int, until: Int) -> Bool {
  every row in rows {
    match row.record {
      some(:move(time)) => not (from <= time < until)
      some(:set(time, reached, named)) =>
        (reached == setting and named == prep) or not (from <= time < until)
      some(:count(_) | :dark(_)) | none => true
    }
  }
}

spec fn is_untouched(rows: [Row], until: Int) -> Bool {
  every row in rows {
    if row.record is some(:move(time) | :set(time, _, _)) { time >= until }
  }
}

spec fn is_in_time_order(events: [Event]) -> Bool {
  every later in 0..events.size {
    every i in 0..later { events[i].time <= events[later].time }
  }
}

spec fn is_event(record: Record?) -> Bool { record is some(:move(_) | :set(_, _, _)) }

spec fn tells(record: Record?, event: Event) -> Bool {
  match record {
    some(:move(time)) => event.time == time and event.position is :moving
    some(:set(time, setting, prep)) => event.time == time and event.position == :at(setting, prep)
    some(:count(_) | :dark(_)) | none => false
  }
}
