// With so few values, generated records often share a number or a time.
type Small = Int where 1 <= it <= 8
data Sent { is_monday: Bool, number: Small, start: Small, duration: Small, is_dark: Bool }

fn Sent.overlaps(self, other: Sent) -> Bool {
  @start < other.start + other.duration and other.start < @start + @duration
}

test "taking in counts agrees with a plain list" (sends: List<Sent>) {
  var state = State {}, kept = List<Sent>()
  for sent in sends {
    peers = kept.filter(other => other.is_monday == sent.is_monday)
    expected: Intake = if peers.has(sent) {
      :saved
    } else if peers.any(other => other.number == sent.number) {
      :conflict
    } else if peers.any(other => other.overlaps(sent)) {
      :overlap
    } else {
      kept.push(sent)
      :saved
    }

    session: Name = if sent.is_monday { "monday" } else { "monday2" }
    count = Count { start: sent.start, duration: sent.duration, a: 1, b: 1 }
    record: Record = if sent.is_dark { :dark(count) } else { :count(count) }
    expect state.add(("north", session, sent.number), record) == expected
    expect state.records.size() == kept.size
  }
}
