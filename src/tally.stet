// A session's counts, added up by what became of them.
import ./records { Count }
import ./timeline { Fate, Judged }

// How many counts there were, their time in milliseconds, and each detector's clicks.
pub data Total { counts: Int = 0, duration: Int = 0, a: Int = 0, b: Int = 0 }

pub fn Total.add(edit self, count: Count) {
  @counts += 1
  @duration += count.duration
  @a += count.a
  @b += count.b
}

pub fn Total.remove(edit self, count: Count) {
  @counts -= 1
  @duration -= count.duration
  @a -= count.a
  @b -= count.b
}

pub data Tally {
  light: [Total; 6] = [Total {}; 6],  // in the order of Setting.all
  dark: Total = Total {},
  moving: Total = Total {},
  unset: Total = Total {},
  waiting: Total = Total {},
}

pub fn Tally.of(judged: [Judged]) -> Tally {
  // Each count goes once into the total for its fate, and into no other.
  claim result.adds_up(judged)

  var tally = Tally {}
  for done, each in judged {
    invariant every fate: Fate { is_total(tally.total(fate), judged[..done], fate) }

    match each.fate {
      :light(setting) => tally.light[Int(setting)].add(each.count)
      :dark => tally.dark.add(each.count)
      :moving => tally.moving.add(each.count)
      :unset => tally.unset.add(each.count)
      :waiting => tally.waiting.add(each.count)
    }
  }

  tally
}

pub spec fn Tally.adds_up(self, judged: [Judged]) -> Bool {
  every fate: Fate { is_total(@total(fate), judged, fate) }
}

pub spec fn Tally.total(self, fate: Fate) -> Total {
  match fate {
    :light(setting) => @light[Int(setting)]
    :dark => @dark
    :moving => @moving
    :unset => @unset
    :waiting => @waiting
  }
}

spec fn is_total(total: Total, judged: [Judged], fate: Fate) -> Bool {
  mine = judged.filter(each => each.fate == fate)
  total.counts == mine.size
    and total.duration == mine.sum(each => each.count.duration)
    and total.a == mine.sum(each => each.count.a)
    and total.b == mine.sum(each => each.count.b)
}
