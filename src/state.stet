// The saved data, which is the benches' records and a list of their sessions. No totals are kept,
// so a datagram that's repeated or late can't leave one wrong.
import server/saved_state
import server/store
import ./records { Count, Name, Number, Record }
import ./timeline { Row }

const max_sessions_listed = 100

// A bench, a session and a record's number.
pub type RecordKey = (Name, Name, Number)

data RecordIndexes { count_start: store.Index<(Name, Name, Int)> }

RecordIndexes is store.Indexes<RecordKey, Record> {
  fn add_keys(edit self, key: RecordKey, record: Record) {
    if record.clicks() is some(count) { @count_start.add((key.0, key.1, count.start)) }
  }
}

data Session { name: Name }

pub type State {
  records: store.Table<RecordKey, Record, store.OnDisk, RecordIndexes> = store.Table(),

  // Each bench's sessions, numbered in the order that their first records arrived.
  sessions: store.Table<(Name, Int), Session, store.OnDisk> = store.Table(),
}

pub State is store.Tables

pub const database = saved_state.Database<State>.new()

pub State is saved_state.Stored {
  // This runs after every change, and nothing is saved if a rule is broken.
  fn rules(before: State, after: State, edit tx: saved_state.Tx) {
    records_are_fixed = after.records.all_old_rows(before.records, _ => false)
    kept_records = tx.keeps_rule("a record is never changed or removed", records_are_fixed)
    proved require kept_records
  }
}

pub type Intake =
  | saved     // It's new, or it's a repeat of one that was saved before.
  | conflict  // A different record has this number.
  | overlap   // Another count covers some of the same time, and so some of the same clicks.

pub fn State.add(edit self, key: RecordKey, record: Record) -> Intake {
  // What's acknowledged is kept under its own number, and no other record is touched.
  claim (result is :saved) == (@records.row(key) == some(record))
  claim @records.differs_only_at(old @records, key)
  claim if old @records.row(key) is some(earlier) { @records.row(key) == some(earlier) }

  if @records.get(key) is some(earlier) {
    return if earlier == record { :saved } else { :conflict }
  }

  if record.clicks() is some(count) and @has_overlap(key.0, key.1, count) { return :overlap }
  if @records.all().under((key.0, key.1)).limit(1).keys().is_empty() {
    previous = @sessions.all().under(key.0).reversed().limit(1).keys().first()?.1 else 0
    @sessions.insert((key.0, previous + 1), Session { name: key.1 })
  }

  @records.insert(key, record)
  :saved
}

// The saved counts don't overlap each other, so of those that start before this one ends, only the
// last can reach it.
fn State.has_overlap(self, bench: Name, session: Name, count: Count) -> Bool {
  var earlier = @records
    .all_by(it => it.count_start)
    .under((bench, session))
    .before((bench, session, count.end()))
    .reversed()
  row = earlier.next() else return false
  last = row.value().clicks() else panic("only counts are in the index")
  last.end() > count.start
}

// The newest comes first.
pub fn State.latest_sessions(self, bench: Name) -> List<Name> {
  @sessions.all().under(bench).reversed().limit(max_sessions_listed).map(row => row.value().name)
}

pub fn State.rows(self, bench: Name, session: Name) -> List<Row> {
  claim @has_just(bench, session, result)

  var rows = List<Row>()
  for saved in @records.all().under((bench, session)) {
    invariant every row in rows {
      @records.row((bench, session, row.number)) == some(row.record)
    }

    invariant timeline.is_in_number_order(rows)
    invariant every number: Number {
      if _rest.rows_left().has((bench, session, number)) {
        every row in rows { row.number < number }
      } else if @records.row((bench, session, number)) is some(record) {
        rows.has(Row { number, record })
      }
    }

    rows.push(Row { number: saved.key().2, record: saved.value() })
  }

  rows
}

// ## Terms for the claims

// **Apart.** The rows are all of this session's saved records, each once, and nothing else.
pub spec fn State.has_just(self, bench: Name, session: Name, rows: [Row]) -> Bool {
  timeline.is_in_number_order(rows)
    and (every row in rows {
      @records.row((bench, session, row.number)) == some(row.record)
    })
    and every number: Number {
      if @records.row((bench, session, number)) is some(record) { rows.has(Row { number, record }) }
    }
}
