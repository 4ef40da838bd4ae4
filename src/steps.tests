// How the tests write a session: as a list of steps, which `rows_of` turns into saved records.
import random
import ./lab { FewPreps, Lab }
import ./optics { Setting }
import ./records { Clicks, Count, CountingTime, Record }
import ./timeline { Judged, Row }

// A SET and then a count, or with no setting a background check.
pub data Step {
  setting: Setting?,
  duration: CountingTime,
  a: Clicks,
  b: Clicks,
  prep: FewPreps = 1,
}

// Each count begins as the one before it ends.
pub fn rows_of(steps: [Step]) -> List<Row> {
  var sent = List<Record>(), start = 0
  for step in steps {
    count = Count { start, duration: step.duration, a: step.a, b: step.b }
    if step.setting is some(setting) {
      sent.extend([:set(start, setting, step.prep), :count(count)])
    } else {
      sent.push(:dark(count))
    }

    start += step.duration
  }

  numbered(sent)
}

// Numbers the records from 1.
pub fn numbered(sent: [Record]) -> List<Row> {
  List.filled_by(sent.size, i => Row { number: i + 1, record: sent[i] })
}

// ## Steps from a model of a bench

pub fn step_of(judged: Judged, prep: FewPreps = 1) -> Step {
  Step {
    setting: if judged.fate is :light(setting, _) { setting } else { none },
    duration: judged.count.duration,
    a: judged.count.a,
    b: judged.count.b,
    prep,
  }
}

pub fn steps_in(prep: FewPreps, bench: Lab, settings: [Setting?]) -> List<Step> {
  settings.map(setting => step_of(bench.exact(setting), prep))
}

pub fn noisy_steps(
  prep: FewPreps,
  bench: Lab,
  settings: [Setting?],
  edit rng: random.Rng,
) -> List<Step> {
  settings.map(setting => step_of(bench.noisy(setting, 0, edit rng), prep))
}
