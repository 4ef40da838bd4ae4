// Why a tally still adds up after one more count.
part of tally

proof fn one_more(before: Total, after: Total, judged: [Judged], done: Int, fate: Fate) {
  require 0 <= done < judged.size, is_total(before, judged[..done], fate)
  require if judged[done].fate == fate {
    after.counts == before.counts + 1
      and after.duration == before.duration + judged[done].count.duration
      and after.a == before.a + judged[done].count.a
      and after.b == before.b + judged[done].count.b
  } else {
    after == before
  }

  claim is_total(after, judged[..done + 1], fate)
}
