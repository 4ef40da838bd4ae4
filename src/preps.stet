// The preparations that a session's SETs name.
import ./records { BenchTime, Prep }
import ./timeline { Row }

// Each comes once, in number order.
pub fn named(rows: [Row]) -> List<Prep> {
  claim every prep: Prep { result.has(prep) == is_named(rows, prep) }
  claim every later in 0..result.size {
    every i in 0..later { result[i] < result[later] }
  }

  var is_seen = [false; 100]
  for done, row in rows {
    invariant every each: Prep { is_seen[each] == is_named(rows[..done], each) }

    if row.record is some(:set(_, _, prep)) { is_seen[prep] = true }
  }

  var found = List<Prep>()
  for prep in 1..100 {
    if is_seen[prep] { found.push(prep) }
  }

  found
}

// That of the latest SET, by time and then by number. Until there's a SET, it's 1.
pub fn latest(rows: [Row]) -> Prep {
  claim if timeline.is_in_number_order(rows) { is_latest(rows, result) }

  var found: Prep = 1, since: BenchTime = 0
  spec var at = -1
  for done, row in rows {
    invariant if at < 0 {
      found == 1 and since == 0
    } else {
      rows[at].record is some(:set(time, _, given)) and time == since and given == found
    }

    invariant every i in 0..done {
      if rows[i].record is some(:set(time, _, _)) { time < since or (time == since and i <= at) }
    }

    if row.record is some(:set(time, _, prep)) and time >= since {
      found = prep
      since = time
      spec at = done
    }
  }

  found
}

// ## Terms for the claims

pub spec fn is_named(rows: [Row], prep: Prep) -> Bool {
  any row in rows { row.record is some(:set(_, _, given)) and given == prep }
}

pub spec fn is_latest(rows: [Row], prep: Prep) -> Bool {
  if every row in rows { row.record is not some(:set(_, _, _)) } { return prep == 1 }
  any last in rows {
    last.record is some(:set(time, _, given)) and given == prep and every row in rows {
      if row.record is some(:set(other, _, _)) {
        other < time or (other == time and row.number <= last.number)
      }
    }
  }
}
