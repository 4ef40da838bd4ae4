import random
import ./lab { Lab, judged }

// A check of one second for each pair of A's and B's clicks.
fn checks(clicks: [(Int, Int)]) -> List<Judged> {
  List.filled_by(clicks.size, i => judged(none, i, 1, clicks[i].0, clicks[i].1))
}

test "a rise or a fall in either detector counts from five standard errors on" {
  expect not has_changed([]) and not has_changed(checks([(9000, 0)]))

  // The root of 20,720 is just under 144, so a difference of 720 is just over five errors.
  (clicks, expected) = each((10_719, false), (10_720, true))
  other = each((clicks, 10_000), (10_000, clicks))
  expect has_changed(checks([(10_000, 10_000), other])) == expected
  expect has_changed(checks([other, (10_000, 10_000)])) == expected
}

test "a change is found even if the detectors' sum stays the same" {
  expect has_changed(checks([(1000, 500), (500, 1000)]))
}

test "a small step is found from all the checks on each side, in time order" {
  step = checks(List.filled_by(40, i => (if i < 20 { 100 } else { 120 }, 50)))
  expect has_changed(step.sorted_by(each => each.count.start % 2000))
  expect not has_changed(step[18..22])
}

test "rates are compared, and only those of the checks that were used" {
  spoiled = Judged { ..judged(none, 11, 1, 9000, 9000), fate: each(:moving, :waiting) }
  light = judged(:horizontal, 12, 1, 9000, 9000)
  expect not has_changed([
    judged(none, 0, 10, 1000, 600),
    judged(none, 10, 1, 100, 60),
    spoiled,
    light,
  ])
}

test "a short check with no clicks, or with a stray one, isn't a change" {
  (rate, clicks) = each((10, 0), (0, 2))
  expect not has_changed([judged(none, 0, 1000, rate * 1000, 0), judged(none, 1000, 1, clicks, 0)])
}

test "a steady background isn't taken for a change" {
  bench = Lab { stokes: [0.0, 0.0, 0.0], background: each((0.1, 2.0), (100.0, 40.0)) }
  var rng = random.new(each(0..10)), counts = List<Judged>()
  for second in 0..200 { counts.push(bench.noisy(none, second, edit rng)) }
  expect not has_changed(counts)
}
