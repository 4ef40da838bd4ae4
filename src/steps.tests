// How the tests write a session: as a list of steps, which `rows_of` turns into saved records.
import random
import ./lab { FewPreps, Lab }
import ./optics { Setting }
import ./preps
import ./printed { warnings_in }
import ./records { Clicks, Count, CountingTime, Prep, Record }
import ./report
import ./timeline { Judged, Row }

// A SET and then a count, or with no setting a background check.
pub data Step {
  setting: Setting?,
  duration: CountingTime,
  a: Clicks,
  b: Clicks,
  prep: FewPreps = 1,
}

// Each count begins as the one before it ends.
pub fn rows_of(steps: [Step]) -> List<Row> {
  var sent = List<Record>(), start = 0
  for step in steps {
    count = Count { start, duration: step.duration, a: step.a, b: step.b }
    if step.setting is some(setting) {
      sent.extend([:set(start, setting, step.prep), :count(count)])
    } else {
      sent.push(:dark(count))
    }

    start += step.duration
  }

  numbered(sent)
}

// Numbers the records from 1.
pub fn numbered(sent: [Record]) -> List<Row> {
  List.filled_by(sent.size, i => Row { number: i + 1, record: sent[i] })
}

pub fn report_on(steps: [Step], prep: Prep = 1) -> List<Text> { report.lines(rows_of(steps), prep) }

// Each preparation's warnings, which have to be the same in its report, its matrix and the list.
pub fn all_warnings(steps: [Step]) -> List<Text> {
  rows = rows_of(steps)
  list = report.progress(rows)
  preps.named(rows).map(prep => {
    warned = warnings_in(report.lines(rows, prep))
    expect warnings_in(report.matrix(rows, prep)) == warned
    expect list.any(line => line.starts_with("prep {prep} ") and line.ends_with(" {warned.size}"))
    warned.join(", ")
  })
}

// ## Steps by hand

// Reads a list such as "DARK 10000ms 90 40, H 5100 2600, V/2 2600 5100". Each entry ends with A's
// and B's clicks. It takes a second and is in preparation 1, unless it says otherwise.
pub fn counted(list: Str) -> List<Step> { list.split(',').map(entry => parse_step(entry)) }

fn parse_step(entry: Str) -> Step {
  (place, duration, a, b) = match entry.words().list() {
    [place, a, b] => (place, "1000ms", a, b)
    [place, duration, a, b] => (place, duration, a, b)
    else => panic("it has a setting and its clicks")
  }

  (letter, prep) = place.cut('/')
  setting = Setting.from_letter(letter)
  expect setting is not none or letter == "DARK"
  Step {
    setting,
    duration: number(duration.trim_suffix("ms")),
    a: number(a),
    b: number(b),
    prep: number(prep else "1"),
  }
}

fn number(word: Str) -> Int { word.to_int() else panic("it's a number") }

// Ten seconds of a background of 100 clicks a second in each detector.
pub const usual_dark = "DARK 10000ms 1000 1000"

pub fn after_dark(list: Str) -> List<Step> { counted("{usual_dark}, {list}") }

// ## Steps from a model of a bench

pub fn step_of(judged: Judged, prep: FewPreps = 1) -> Step {
  Step {
    setting: if judged.fate is :light(setting, _) { setting } else { none },
    duration: judged.count.duration,
    a: judged.count.a,
    b: judged.count.b,
    prep,
  }
}

pub fn steps_in(prep: FewPreps, bench: Lab, settings: [Setting?]) -> List<Step> {
  settings.map(setting => step_of(bench.exact(setting), prep))
}

pub fn noisy_steps(
  prep: FewPreps,
  bench: Lab,
  settings: [Setting?],
  edit rng: random.Rng,
) -> List<Step> {
  settings.map(setting => step_of(bench.noisy(setting, 0, edit rng), prep))
}
