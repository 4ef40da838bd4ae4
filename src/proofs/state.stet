// Why a session's records and refusals merge into one row for each number.
part of state

proof fn dedup_keeps_records(rows: [Row]) {
  require every later in 0..rows.size {
    every i in 0..later {
      rows[i].number < rows[later].number
        or (rows[i].number == rows[later].number and rows[later].record is none)
    }
  }

  spec kept = rows.deduped_by(row => row.number)
  claim timeline.is_in_number_order(kept)
  claim every row in kept { rows.has(row) }
  claim every row in rows {
    kept.has(row) or (row.record is none and timeline.has_number(kept, row.number))
  }

  decreases rows.size

  if rows.size > 0 { dedup_keeps_records(rows[..rows.size - 1]) }
}
