// Where a session's filter was at each moment, and so which counts can be used.
import ./optics { Setting }
import ./records { BenchTime, Count, Number, Record }

// A saved record. A session's rows are in the order of their numbers.
pub data Row { number: Number, record: Record }

// What becomes of a count.
pub type Fate =
  | light(Setting)  // It measures the light at this setting.
  | dark            // It measures the background.
  | moving          // It's left out, since the filter moved during it.
  | unset           // It's left out, since no setting came before it.
  | waiting         // A record that hasn't arrived might say that the filter moved.

pub data Judged { count: Count, fate: Fate }

type Position = unset | moving | at(Setting)

// `gaps` is how many records with lower numbers are missing.
data Event { time: BenchTime, position: Position, gaps: Int }

// Returns each count once, with its fate.
pub fn judge(rows: [Row]) -> List<Judged> {
  events = filter_events(rows)
  var judged = List<Judged>()
  for index, row in rows {
    count = row.record.clicks() else continue
    fate = fate_of(events, count, is_dark: row.record is :dark(_), gaps: row.number - 1 - index)
    judged.push(Judged { count, fate })
  }

  judged
}

// These go by time and not by number, so a move still counts if it's reported after the count that
// it spoiled. The sort is stable, so numbers settle a tie.
fn filter_events(rows: [Row]) -> List<Event> {
  var events = List<Event>()
  for index, row in rows {
    gaps = row.number - 1 - index
    match row.record {
      :move(time) => events.push(Event { time, position: :moving, gaps })
      :set(time, setting) => events.push(Event { time, position: :at(setting), gaps })
      :count(_) | :dark(_) => {}
    }
  }

  events.sort_by_int(event => event.time)
  events
}

fn fate_of(events: [Event], count: Count, is_dark: Bool, gaps: Int) -> Fate {
  begun = events.partition_point(event => event.time <= count.start)
  ended = events.partition_point(event => event.time < count.end())
  latest = if begun == 0 { Event { time: 0, position: :unset, gaps: 0 } } else { events[begun - 1] }

  // A record that's missing from before the latest event can't matter, so one loss doesn't hold up
  // the rest of the session.
  if gaps != latest.gaps { return :waiting }

  // A bench may repeat the setting that it's already at, which isn't a move.
  if events[begun..ended].any(event => event.position != latest.position) { return :moving }

  match latest.position {
    :moving => :moving
    :at(setting) => if is_dark { :dark } else { :light(setting) }
    :unset => if is_dark { :dark } else { :unset }
  }
}
