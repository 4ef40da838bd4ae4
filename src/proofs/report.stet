// Why a report keeps the promises in promises.stet.
part of report

proof fn totals_count_fates(tally: Tally, judged: [Judged]) {
  require tally.adds_up(judged)

  claim tally.light.sum(total => total.counts) == judged.count(each => each.fate is :light(_))
  claim tally.dark.counts == count_with(judged, :dark)
  claim tally.moving.counts == count_with(judged, :moving)
  claim tally.unset.counts == count_with(judged, :unset)
  claim tally.waiting.counts == count_with(judged, :waiting)
  claim every setting: Setting {
    is_measured(setting.axis, judged) or tally.light[Int(setting)].counts == 0
  }

  prove every fate: Fate { tally.total(fate).counts == count_with(judged, fate) }
  prove every setting: Setting {
    tally.light[Int(setting)].counts == count_with(judged, :light(setting))
  }

  light_is_six_settings(judged)
}

proof fn light_is_six_settings(judged: [Judged]) {
  claim judged.count(each => each.fate is :light(_))
    == count_with(judged, :light(:horizontal))
      + count_with(judged, :light(:vertical))
      + count_with(judged, :light(:diagonal))
      + count_with(judged, :light(:antidiagonal))
      + count_with(judged, :light(:right))
      + count_with(judged, :light(:left))
}
