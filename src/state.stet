// The saved data, which is just the benches' records. No totals are kept beside them, so a datagram
// that's repeated or late can't leave one wrong.
import server/saved_state
import server/store
import ./records { Count, Name, Number, Record }

// A bench, a session and a record's number.
pub type RecordKey = (Name, Name, Number)

data RecordIndexes { count_start: store.Index<(Name, Name, Int)> }

RecordIndexes is store.Indexes<RecordKey, Record> {
  fn add_keys(edit self, key: RecordKey, record: Record) {
    if record.clicks() is some(count) { @count_start.add((key.0, key.1, count.start)) }
  }
}

pub type State {
  records: store.Table<RecordKey, Record, store.OnDisk, RecordIndexes> = store.Table(),
}

pub State is store.Tables

pub const database = saved_state.Database<State>.new()

pub State is saved_state.Stored {
  // This runs after every change, and nothing is saved if a rule is broken.
  fn rules(before: State, after: State, edit tx: saved_state.Tx) {
    records_are_fixed = after.records.all_old_rows(before.records, _ => false)
    tx.guard_rule("a record is never changed or removed", records_are_fixed)
  }
}

pub type Intake =
  | saved     // It's new, or it's a repeat of one that was saved before.
  | conflict  // A different record has this number.
  | overlap   // Another count covers some of the same time, and so some of the same clicks.

pub fn State.add(edit self, key: RecordKey, record: Record) -> Intake {
  // What's acknowledged is kept under its own number, and no other record is touched.
  claim (result is :saved) == (@records.row(key) == some(record))
  claim @records.differs_only_at(old @records, key)
  claim if old @records.row(key) is some(earlier) { @records.row(key) == some(earlier) }

  if @records.get(key) is some(earlier) {
    return if earlier == record { :saved } else { :conflict }
  }

  if record.clicks() is some(count) and @has_overlap(key.0, key.1, count) { return :overlap }
  @records.insert(key, record)
  :saved
}

// The saved counts don't overlap each other, so of those that start before this one ends, only the
// last can reach it.
fn State.has_overlap(self, bench: Name, session: Name, count: Count) -> Bool {
  var earlier = @records
    .all_by(it => it.count_start)
    .under((bench, session))
    .before((bench, session, count.end()))
    .reversed()
  row = earlier.next() else return false
  last = row.value().clicks() else panic("only counts are in the index")
  last.end() > count.start
}
