// The saved data, which is just the benches' records. No totals are kept beside them, so a datagram
// that's repeated or late can't leave one wrong.
import server/saved_state
import server/store
import ./records { Name, Number, Record }

// A bench, a session and a record's number.
pub type RecordKey = (Name, Name, Number)

pub type State { records: store.Table<RecordKey, Record, store.OnDisk> = store.Table() }

pub State is store.Tables

pub const database = saved_state.Database<State>.new()

pub State is saved_state.Stored {
  // This runs after every change, and nothing is saved if a rule is broken.
  fn rules(before: State, after: State, edit tx: saved_state.Tx) {
    records_are_fixed = after.records.all_old_rows(before.records, _ => false)
    tx.guard_rule("a record is never changed or removed", records_are_fixed)
  }
}

pub type Intake =
  | saved     // It's new, or it's a repeat of one that was saved before.
  | conflict  // A different record has this number.

pub fn State.add(edit self, key: RecordKey, record: Record) -> Intake {
  // What's acknowledged is kept under its own number, and no other record is touched.
  claim (result is :saved) == (@records.row(key) == some(record))
  claim @records.differs_only_at(old @records, key)
  claim if old @records.row(key) is some(earlier) { @records.row(key) == some(earlier) }

  if @records.get(key) is some(earlier) {
    return if earlier == record { :saved } else { :conflict }
  }

  @records.insert(key, record)
  :saved
}
