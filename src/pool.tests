import random
import ./fit
import ./lab { Lab, everything }
import ./resample { spread }
import ./tally { Tally }

const bench = Lab {
  stokes: [0.3, -0.5, 0.4],
  brightness: 5000.0,
  efficiency: (1.0, 0.5),
  background: (100.0, 100.0),
}

const pure = Lab { ..bench, stokes: [1.0, 0.0, 0.0] }

fn exact_sample(lab: Lab) -> Sample { Sample.of(lab.tally(everything)) }

// Counts H and V for a second in each lab, after a background check of this many seconds.
fn noisy_samples(labs: [Lab], dark_seconds: Int, edit rng: random.Rng) -> List<Sample> {
  dark = labs[0].noisy(none, 0, edit rng, dark_seconds)
  labs.map(lab => {
    counts = [dark, lab.noisy(:horizontal, 0, edit rng), lab.noisy(:vertical, 0, edit rng)]
    Sample.of(Tally.of(counts, prep: 1))
  })
}

fn imbalance_of(samples: [Sample]) -> Noisy {
  Pool.of(samples)?.imbalance() else panic("the pairs show the ratio")
}

test "in good light, a pool says what the fit does" {
  sample = exact_sample(Lab { ..bench, background: (0.0, 0.0) })
  (pooled, fitted) = (imbalance_of([sample]), fit.fit(sample).imbalance)
  expect (pooled.value - fitted.value).abs() < 0.1 * fitted.error()
  expect (pooled.error() / fitted.error() - 1.0).abs() < 0.02
}

test "neither the states nor the brightness of the preparations matter" {
  other = Lab { ..bench, stokes: each([-0.9, 0.0, 0.2], [0.0, 1.0, 0.0]), brightness: 90_000.0 }
  found = imbalance_of([exact_sample(bench), exact_sample(other)])
  expect (found.value.exp() - 0.5).abs() < 0.0005
}

test "pairs along a pure state show nothing, however many there are" {
  var rng = random.new(each(0..10))
  expect Pool.of(noisy_samples(List.filled(99, pure), each(1, 100), edit rng)) is none
}

test "nor do they drown one good pair" {
  var rng = random.new(each(0..10))
  samples = noisy_samples([bench] + List.filled(98, pure), 10, edit rng)
  (alone, among) = (imbalance_of(samples[..1]), imbalance_of(samples))
  expect (among.value - alone.value).abs() < alone.error() and among.error() < 1.2 * alone.error()
}

// A weighted mean of each pair's logarithm is two to four errors out in each of these.
test "many weak pairs give the ratio with no bias, and with an honest error" {
  set_time_limit(120s)
  (lab, dark_seconds) = each(
    (Lab { ..bench, stokes: [0.98, 0.0, 0.0] }, 100),
    (Lab { ..bench, stokes: [0.95, 0.0, 0.0] }, 10),
    (Lab { ..bench, brightness: 100.0 }, 1000),
    (Lab { ..bench, brightness: 12.0, background: (0.0, 0.0) }, 10),
  )
  var rng = random.new(3), misses = List<F64>()
  for _ in 0..100 {
    found = imbalance_of(noisy_samples(List.filled(99, lab), dark_seconds, edit rng))
    misses.push((found.value - 0.5.ln()) / found.error())
  }

  expect (misses.sum() / 100.0).abs() < 0.35

  // A variance allows for one more click than was seen, which widens the error in the dimmest
  // light.
  expect (if lab.brightness < 20.0 { 0.5 } else { 0.75 }) < spread(misses, 0.0) < 1.25
}
