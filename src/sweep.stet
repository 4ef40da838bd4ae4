// Goes through counts in time order, to compare all of the earlier ones with all of the later ones.
import ./records { BenchTime, Count }
import ./sample { Exposure }
import ./tally { Total }

// The totals on each side of a boundary between two counts. The later side begins `at` this time.
pub data Split { at: BenchTime, earlier: Exposure, later: Exposure }

// Gives a Split for each count but the first.
pub type Sweep { counts: List<Count>, earlier: Total, later: Total }

// The counts needn't be in order.
pub fn Sweep.of(take counts: List<Count>) -> Sweep {
  counts.sort_by_int(count => count.start)
  var later = Total {}
  for count in counts { later.add(count) }
  Sweep { counts, earlier: Total {}, later }
}

pub Sweep is Iterator {
  fn next(edit self) -> Split? {
    if @later.counts < 2 { return none }
    passed = @counts[@earlier.counts]
    @earlier.add(passed)
    @later.remove(passed)
    Split {
      at: @counts[@earlier.counts].start,
      earlier: Exposure.of(@earlier),
      later: Exposure.of(@later),
    }
  }
}
