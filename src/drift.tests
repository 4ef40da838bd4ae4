import random
import ./lab { Lab, judged }
import ./tally { Tally }

const bench = Lab { stokes: [0.3, -0.5, 0.4], brightness: 2000.0, background: (60.0, 25.0) }

// Makes a count each second, after ten of background, and looks for drift along s1.
fn watch(seconds: Int, seed: Int, at: fn(Int) -> (Lab, Setting)) -> Drift {
  var rng = random.new(seed), counts = List<Judged>()
  for second in 0..10 { counts.push(at(0).0.noisy(none, second, edit rng)) }
  for second in 0..seconds {
    (lab, setting) = at(second)
    counts.push(lab.noisy(setting, 10 + second, edit rng))
  }

  // The counts needn't be in order.
  along(
    :s1,
    counts.reversed(),
    Sample.of(Tally.of(counts, prep: 1)),
    ratio: 0.5,
    imbalance_error: 0.0,
  )
}

test "a knock is found, with its size, its sign and its time" {
  setting = each(Setting.horizontal, :vertical)
  knocked = Lab { ..bench, stokes: [0.5, -0.5, 0.4] }
  drift = watch(60, 1, second => (if second < 40 { bench } else { knocked }, setting))
  expect drift is :shifted(shift)
    and shift.at == 50_000
    and (shift.change.value - 0.2).abs() < 0.03
    and 0.007 < shift.change.error() < 0.011
}

test "a slow slide is found, and so is an excursion that comes back" {
  slide =
    watch(90, 2, second => (Lab { ..bench, stokes: [-0.002 * F64(second), 0.0, 0.0] }, :horizontal))
  expect slide is :shifted(shift) and shift.change.value < 0.0

  away = Lab { ..bench, stokes: [0.6, 0.0, 0.0] }
  expect watch(90, 3, second => (if second / 30 == 1 { away } else { bench }, :horizontal))
    is :shifted(_)
}

test "a change is found on coming back to a setting" {
  knocked = Lab { ..bench, stokes: [0.0, -0.5, 0.4] }
  drift = watch(7, 4, second => (if second < 3 { bench } else { knocked }, Setting.all[second % 6]))
  expect drift is :shifted(shift) and shift.at == 16_000
}

test "noise, a fading source and changes of setting aren't drift" {
  stokes = each([0.3, -0.5, 0.4], [0.998, 0.0, 0.0], [1.0, 0.0, 0.0])
  background = each((0.0, 0.0), (200.0, 20.0))
  drift = watch(100, each(0..20), second => {
    lab = Lab { stokes, background, brightness: 1000.0 - 9.0 * F64(second) }
    (lab, if second / 20 % 2 == 0 { :horizontal } else { :vertical })
  })

  expect drift is :steady
}

test "a few stray clicks in a dark detector aren't drift" {
  counts = [judged(:horizontal, 0, 1, 1000, 3), judged(:horizontal, 1, 9000, 9_000_000, 0)]
  expect along(:s1, counts, Sample.of(Tally.of(counts, prep: 1)), ratio: 1.0, imbalance_error: 0.0)
    is :steady
}

test "drift is unknown until a setting has been counted twice" {
  expect watch(6, 5, second => (bench, Setting.all[second])) is :unknown
}
