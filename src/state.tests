import server/saved_state { fake_tx, run_rules }

// With so few values, generated records often share a number or a time.
type Small = Int where 1 <= it <= 8
data Sent { is_monday: Bool, number: Small, start: Small, duration: Small, is_dark: Bool }

fn Sent.overlaps(self, other: Sent) -> Bool {
  @start < other.start + other.duration and other.start < @start + @duration
}

test "taking in counts agrees with a plain list" (sends: List<Sent>) {
  var state = State {}, kept = List<Sent>()
  for sent in sends {
    peers = kept.filter(other => other.is_monday == sent.is_monday)
    expected: Intake = if peers.has(sent) {
      :saved
    } else if peers.any(other => other.number == sent.number) {
      :conflict
    } else if peers.any(other => other.overlaps(sent)) {
      :overlap
    } else {
      kept.push(sent)
      :saved
    }

    session: Name = if sent.is_monday { "monday" } else { "monday2" }
    count = Count { start: sent.start, duration: sent.duration, a: 1, b: 1 }
    record: Record = if sent.is_dark { :dark(count) } else { :count(count) }
    expect state.add(("north", session, sent.number), record) == expected
    expect state.records.size() == kept.size
  }
}

test "the store refuses a change that edits or removes a record" {
  key: RecordKey = ("north", "monday", 1)
  var before = State {}
  _ = before.add(key, :move(10))

  var after = copy before, tx = fake_tx("", Moment.epoch())
  _ = after.add(("north", "monday", 2), :move(20))
  run_rules(before, after, edit tx)
  expect tx.broken_rule is none

  if each(true, false) { after.records.put(key, :move(11)) } else { after.records.remove(key) }
  run_rules(before, after, edit tx)
  expect tx.broken_rule is not none
}

test "a bench's latest hundred sessions are listed" {
  var state = State {}
  for day in 1..=101 { _ = state.add(("north", "day-{day}", 1), :move(0)) }
  expect state.latest_sessions("north") == List.filled_by<Name>(100, i => "day-{101 - i}")
}
