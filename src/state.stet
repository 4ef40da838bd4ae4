// The saved data, which is the benches' records, their refusals and a list of their sessions. No
// totals are kept, so a datagram that's repeated or late can't leave one wrong.
part proofs/state

import server/saved_state
import server/store
import ./records { Count, Name, Number, Record }
import ./timeline { Row }

const max_sessions_listed = 100

// A bench, a session and a record's number.
pub type RecordKey = (Name, Name, Number)

data RecordIndexes { count_start: store.Index<(Name, Name, Int)> }

RecordIndexes is store.Indexes<RecordKey, Record> {
  fn add_keys(edit self, key: RecordKey, record: Record) {
    if record.clicks() is some(count) { @count_start.add((key.0, key.1, count.start)) }
  }
}

data Session { name: Name }

// Nothing of a refused count is kept, so its clicks can't be used, nor its time be in another's
// way.
data Refusal {}

pub type State {
  records: store.Table<RecordKey, Record, store.OnDisk, RecordIndexes> = store.Table(),

  // The numbers under which a count was refused as an overlap. A record may have taken one since.
  refusals: store.Table<RecordKey, Refusal, store.OnDisk> = store.Table(),

  // Each bench's sessions, numbered in the order that their first records arrived.
  sessions: store.Table<(Name, Int), Session, store.OnDisk> = store.Table(),
}

pub State is store.Tables

pub const database = saved_state.Database<State>.new()

pub State is saved_state.Stored {
  // This runs after every change, and nothing is saved if a rule is broken.
  fn rules(before: State, after: State, edit tx: saved_state.Tx) {
    records_are_fixed = after.records.all_old_rows(before.records, _ => false)
    kept_records = tx.keeps_rule("a record is never changed or removed", records_are_fixed)
    proved require kept_records
  }
}

pub type Intake =
  | saved     // It's new, or it's a repeat of one that was saved before.
  | conflict  // A different record has this number.
  | overlap   // Another count covers some of the same time, and so some of the same clicks.

pub fn State.add(edit self, key: RecordKey, record: Record) -> Intake {
  // What's acknowledged is kept under its own number, and no other record is touched.
  claim (result is :saved) == (@records.row(key) == some(record))
  claim @records.differs_only_at(old @records, key)
  claim if old @records.row(key) is some(earlier) { @records.row(key) == some(earlier) }

  // A record is refused only for the reason that's given.
  claim (result is :conflict) == (old @records.row(key) is some(earlier) and earlier != record)
  claim if result is :overlap {
    any number: Number {
      share_time(some(record), old @records.row((key.0, key.1, number)))
    }
  }

  // All that a refusal changes is that an overlap's number is noted, and no other ever is.
  claim if result is not :saved { identical(self, State { ..old self, refusals: @refusals }) }
  claim if result is :overlap {
    @refusals.row(key) is not none and @refusals.differs_only_at(old @refusals, key)
  } else {
    identical(@refusals, old @refusals)
  }

  // **Once.** No two of a session's counts come to cover the same millisecond. A proof can't see
  // into an index on disk, so this supposes that the one search of it finds what it should.
  claim if (every State.last_count_before(_, bench, session, time) returned last {
    (old self).has_none_after(bench, session, last, until: time)
  }) and (old self).has_no_overlap(key.0, key.1) {
    @has_no_overlap(key.0, key.1)
  }

  if @records.get(key) is some(earlier) {
    return if earlier == record { :saved } else { :conflict }
  }

  if record.clicks() is some(count) and @has_overlap(key.0, key.1, count) {
    if not @refusals.has(key) { @refusals.insert(key, Refusal {}) }
    return :overlap
  }

  if @records.all().under((key.0, key.1)).limit(1).keys().is_empty() {
    previous = @sessions.all().under(key.0).reversed().limit(1).keys().first()?.1 else 0
    @sessions.insert((key.0, previous + 1), Session { name: key.1 })
  }

  @records.insert(key, record)
  :saved
}

// The saved counts don't overlap each other, so of those that start before this one ends, only the
// last can reach it.
fn State.has_overlap(self, bench: Name, session: Name, count: Count) -> Bool {
  @last_count_before(bench, session, count.end()) is some(last) and last.end() > count.start
}

// Of a session's counts that start before this time, returns the one that starts last.
fn State.last_count_before(self, bench: Name, session: Name, time: Int) -> Count? {
  claim if result is some(last) {
    last.start < time and any number: Number {
      @records.row((bench, session, number)) is some(:count(count) | :dark(count)) and count == last
    }
  }

  (key, record) = try @records
    .all_by(it => it.count_start)
    .under((bench, session))
    .before((bench, session, time))
    .reversed()
    .limit(1)
    .to_list()
    .first()
  last = record.clicks() else panic("only counts are in the index")
  if key.0 != bench or key.1 != session or last.start >= time {
    panic("the index keeps to its range")
  }

  last
}

// The newest comes first.
pub fn State.latest_sessions(self, bench: Name) -> List<Name> {
  @sessions.all().under(bench).reversed().limit(max_sessions_listed).map(row => row.value().name)
}

pub fn State.rows(self, bench: Name, session: Name) -> List<Row> {
  claim @has_just(bench, session, result)

  merge(@saved_rows(bench, session), @refused_rows(bench, session))
}

fn State.saved_rows(self, bench: Name, session: Name) -> List<Row> {
  claim timeline.is_in_number_order(result)
  claim every row in result {
    row.record is not none and @records.row((bench, session, row.number)) == row.record
  }

  claim every number: Number {
    if @records.row((bench, session, number)) is some(record) { result.has(Row { number, record }) }
  }

  var rows = List<Row>()
  for saved in @records.all().under((bench, session)) {
    invariant every row in rows {
      row.record is not none and @records.row((bench, session, row.number)) == row.record
    }

    invariant timeline.is_in_number_order(rows)
    invariant every number: Number {
      if _rest.rows_left().has((bench, session, number)) {
        every row in rows { row.number < number }
      } else if @records.row((bench, session, number)) is some(record) {
        rows.has(Row { number, record })
      }
    }

    rows.push(Row { number: saved.key().2, record: saved.value() })
  }

  rows
}

fn State.refused_rows(self, bench: Name, session: Name) -> List<Row> {
  claim every row in result {
    row.record is none and @refusals.row((bench, session, row.number)) is not none
  }

  claim every number: Number {
    if @refusals.row((bench, session, number)) is not none {
      result.has(Row { number, record: none })
    }
  }

  var rows = List<Row>()
  for refusal in @refusals.all().under((bench, session)) {
    invariant every number: Number {
      if @refusals.row((bench, session, number)) is not none {
        _rest.rows_left().has((bench, session, number)) or rows.has(Row { number, record: none })
      }
    }

    rows.push(Row { number: refusal.key().2, record: none })
  }

  rows
}

// A record that has taken a refused number is kept in the refusal's place.
fn merge(take saved: List<Row>, refused: [Row]) -> List<Row> {
  proved require timeline.is_in_number_order(saved)
  proved require every row in saved { row.record is not none }
  proved require every row in refused { row.record is none }

  claim timeline.is_in_number_order(result)
  claim every row in result { (old saved).has(row) or refused.has(row) }
  claim every row in old saved { result.has(row) }
  claim every row in refused { timeline.has_number(result, row.number) }

  var rows = saved + refused
  rows.sort_by_int(row => row.number)  // This is stable.
  proof dedup_keeps_records(rows)
  rows.dedup_by(row => row.number)
  rows
}

// ## Terms for the claims

// **Apart.** The rows are all of this session's saved records and refusals, each once, and nothing
// else. A number that has both is its record's.
pub spec fn State.has_just(self, bench: Name, session: Name, rows: [Row]) -> Bool {
  timeline.is_in_number_order(rows)
    and (every row in rows { @row_at(bench, session, row.number) == some(row) })
    and every number: Number {
      if @row_at(bench, session, number) is some(row) { rows.has(row) }
    }
}

spec fn State.row_at(self, bench: Name, session: Name, number: Number) -> Row? {
  record = @records.row((bench, session, number))
  if record is none and @refusals.row((bench, session, number)) is none { return none }
  Row { number, record }
}

spec fn State.has_no_overlap(self, bench: Name, session: Name) -> Bool {
  every one: Number {
    every other: Number {
      one == other
        or not share_time(
          @records.row((bench, session, one)),
          @records.row((bench, session, other)),
        )
    }
  }
}

// No count of the session starts later than `last` does, and before `until`.
spec fn State.has_none_after(self, bench: Name, session: Name, last: Count?, until: Int) -> Bool {
  every number: Number {
    if @records.row((bench, session, number)) is some(:count(count) | :dark(count))
        and count.start < until {
      last is some(found) and count.start <= found.start
    }
  }
}

spec fn share_time(one: Record?, other: Record?) -> Bool {
  one is some(:count(a) | :dark(a))
    and other is some(:count(b) | :dark(b))
    and records.overlap(a, b)
}
