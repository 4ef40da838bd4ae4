import ./lab { FewPreps }
import ./steps { numbered }

fn count(start: BenchTime, duration: records.CountingTime) -> Record {
  :count(Count { start, duration, a: 1, b: 1 })
}

fn dark(start: BenchTime, duration: records.CountingTime) -> Record {
  :dark(Count { start, duration, a: 1, b: 1 })
}

// Numbers the records from 1, and leaves out the lost ones.
fn fates(sent: [Record], lost: [Int] = []) -> List<Fate> {
  judge(numbered(sent).filter(row => not lost.has(row.number))).map(judged => judged.fate)
}

test "a count may touch a move, but not share a millisecond with it" {
  expect fates([:set(0, :right, 1), count(0, 10), :move(10), :set(20, :left, 1), count(20, 10)])
    == [:light(:right, 1), :light(:left, 1)]
  expect fates([:set(0, :right, 1), :move(9), count(0, 10), :set(20, :left, 1), count(19, 10)])
    == [:moving, :moving]
}

test "a count is left out even if the filter came back to the same setting" {
  expect fates([:set(0, :right, 1), :move(4), :set(6, :right, 1), count(0, 10)]) == [:moving]
}

test "a new setting is a move even without a MOVE, and a repeated one isn't" {
  expect fates([:set(0, :right, 1), :set(5, :left, 1), count(0, 10)]) == [:moving]
  expect fates([:set(0, :right, 1), :set(5, :right, 1), count(0, 10)]) == [:light(:right, 1)]
}

test "a new preparation is a move even at the same setting, and a bench may return to an old one" {
  expect fates([:set(0, :right, 1), :set(5, :right, 2), count(0, 10)]) == [:moving]
  expect fates([:set(0, :right, 1), :set(5, :right, 2), dark(0, 10)]) == [:moving]
  expect fates([
    :set(0, :right, 2),
    :set(5, :right, 2),
    count(0, 10),
    :set(10, :right, 1),
    count(10, 10),
  ]) == [:light(:right, 2), :light(:right, 1)]
}

test "a move that's reported late still spoils its count" {
  expect fates([:set(0, :right, 1), count(0, 10), count(10, 10), :move(15)])
    == [:light(:right, 1), :moving]
}

test "numbers order two events in the same millisecond" {
  expect fates([:move(5), :set(5, :left, 1), count(5, 10)]) == [:light(:left, 1)]
  expect fates([:set(5, :left, 1), :move(5), count(5, 10)]) == [:moving]
}

test "a background check needs no setting, but is left out during a move like any count" {
  expect fates([dark(0, 10), count(10, 10), :move(20), dark(20, 10)]) == [:dark, :unset, :moving]
}

test "a background check is left out if it begins during a move, or the first setting comes in it" {
  expect fates([:set(0, :right, 1), :move(5), :set(20, :left, 1), dark(10, 20), dark(30, 10)])
    == [:moving, :dark]
  expect fates([:set(5, :right, 1), dark(0, 10)]) == [:moving]
  expect fates([dark(0, 10), :set(10, :right, 1)]) == [:dark]
}

test "a lost record holds up only the counts from there to the next setting" {
  sent: List<Record> = [
    :set(0, :right, 1),
    count(0, 10),
    :move(10),
    count(10, 10),
    :set(20, :left, 1),
    count(20, 10),
  ]
  expect fates(sent, lost: [3]) == [:light(:right, 1), :waiting, :light(:left, 1)]
  expect fates(sent, lost: [5]) == [:light(:right, 1), :moving, :waiting]
  expect fates(sent, lost: [1]) == [:waiting, :moving, :light(:left, 1)]
}

// What a bench does in one millisecond. It turns its filter or not, and then it counts.
type Turn = stay | stay_longer | start_moving | rest_at(Setting, FewPreps)
data Tick { turn: Turn, ends_count: Bool, loses_turn: Bool, loses_count: Bool }

test "whatever is lost, a count is judged by the real setting and preparation" (ticks: List<Tick>) {
  var sent: List<Record> = [:move(0)], lost = List<Int>(), truths = List<Fate>()
  var now: Fate = :moving, during: Fate = :moving, start = 0

  // The filter is in doubt from a loss until the next turn that arrives. A count has to wait just
  // if that was so at any moment of it.
  var is_in_doubt = false, has_to_wait = false
  for time, tick in ticks {
    if tick.turn is :start_moving | :rest_at(_, _) {
      now = if tick.turn is :rest_at(setting, prep) { :light(setting, prep) } else { :moving }
      sent.push(
        if tick.turn is :rest_at(setting, prep) { :set(time, setting, prep) } else { :move(time) }
      )
      if tick.loses_turn { lost.push(sent.size) }
      is_in_doubt = tick.loses_turn
    }

    has_to_wait = is_in_doubt or (time != start and has_to_wait)
    during = if time == start or during == now { now } else { :moving }
    if tick.ends_count {
      sent.push(count(start, time + 1 - start))
      if tick.loses_count {
        lost.push(sent.size)
      } else {
        truths.push(if has_to_wait { :waiting } else { during })
      }

      is_in_doubt = is_in_doubt or tick.loses_count
      start = time + 1
    }
  }

  expect fates(sent, lost) == truths
}
