// A session's counts, added up by what became of them, as one of its preparations sees them.
part proofs/tally

import ./optics { Setting }
import ./records { Count, Prep }
import ./timeline { Fate, Judged }

// How many counts there were, their time in milliseconds, and each detector's clicks.
pub data Total { counts: Int = 0, duration: Int = 0, a: Int = 0, b: Int = 0 }

pub fn Total.add(edit self, count: Count) {
  @counts += 1
  @duration += count.duration
  @a += count.a
  @b += count.b
}

pub fn Total.remove(edit self, count: Count) {
  @counts -= 1
  @duration -= count.duration
  @a -= count.a
  @b -= count.b
}

pub data Tally {
  prep: Prep,
  light: [Total; 6] = [Total {}; 6],  // this preparation's, in the order of Setting.all
  other: Int = 0,  // Other preparations' counts are only numbered, so their clicks can't get in.
  dark: Total = Total {},
  moving: Total = Total {},
  unset: Total = Total {},
  waiting: Total = Total {},
}

pub fn Tally.of(judged: [Judged], prep: Prep) -> Tally {
  // Each count goes once into the total for its fate, and into no other.
  claim result.prep == prep and result.adds_up(judged)

  var tally = Tally { prep }
  for done, each in judged {
    spec before = tally
    match each.fate {
      :light(setting, used_for) if used_for == prep => tally.light[Int(setting)].add(each.count)
      :light(_, _) => tally.other += 1
      :dark => tally.dark.add(each.count)
      :moving => tally.moving.add(each.count)
      :unset => tally.unset.add(each.count)
      :waiting => tally.waiting.add(each.count)
    }

    prove every setting: Setting {
      is_total(tally.light[Int(setting)], judged[..done + 1], :light(setting, prep))
    } by {
      one_more(
        before.light[Int(setting)],
        tally.light[Int(setting)],
        judged,
        done,
        :light(setting, prep),
      )
    }

    proof one_more(before.dark, tally.dark, judged, done, :dark)
    proof one_more(before.moving, tally.moving, judged, done, :moving)
    proof one_more(before.unset, tally.unset, judged, done, :unset)
    proof one_more(before.waiting, tally.waiting, judged, done, :waiting)
  }

  tally
}

pub fn Tally.used(self) -> Int { @light.sum(total => total.counts) }

pub spec fn Tally.adds_up(self, judged: [Judged]) -> Bool {
  (every setting: Setting {
    is_total(@light[Int(setting)], judged, :light(setting, @prep))
  })
    and @other == count_others(judged, @prep)
    and is_total(@dark, judged, :dark)
    and is_total(@moving, judged, :moving)
    and is_total(@unset, judged, :unset)
    and is_total(@waiting, judged, :waiting)
}

spec fn count_others(judged: [Judged], prep: Prep) -> Int {
  judged.count(each => each.fate is :light(_, used_for) and used_for != prep)
}

spec fn is_total(total: Total, judged: [Judged], fate: Fate) -> Bool {
  opaque
  mine = judged.filter(each => each.fate == fate)
  total.counts == mine.size
    and total.duration == mine.sum(each => each.count.duration)
    and total.a == mine.sum(each => each.count.a)
    and total.b == mine.sum(each => each.count.b)
}
