// Words a session's results for students. README.md explains each line.
import ./tally { Tally }
import ./timeline { Row }

pub fn lines(rows: [Row]) -> List<Text> {
  tally = Tally.of(timeline.judge(rows))
  [records_line(rows), counts_line(tally)]
}

// A record that's lost from the very end can't be noticed until a later one arrives.
fn records_line(rows: [Row]) -> Text {
  highest = rows.last()?.number else 0
  "records {rows.size} missing {highest - rows.size}"
}

fn counts_line(tally: Tally) -> Text {
  used = tally.light.sum(total => total.counts)
  left_out = "moving {tally.moving.counts} unset {tally.unset.counts}"
  "counts used {used} dark {tally.dark.counts} {left_out} waiting {tally.waiting.counts}"
}
