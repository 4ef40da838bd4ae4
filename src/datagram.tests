fn record_in(text: Str) -> Record? { parse(text)?.record }

test record_in {
  "MOVE key monday 1 500"          => Record.move(500)
  "SET key monday 2 900 R\r\n"     => Record.set(900, :right, 1)
  "SET key monday 2 900 R 1"       => Record.set(900, :right, 1)
  "SET key monday 2 900 R 99"      => Record.set(900, :right, 99)
  "COUNT key monday 3 900 100 7 0" => Record.count(Count { start: 900, duration: 100, a: 7, b: 0 })
  "DARK key monday 200000 0 1 0 2" => Record.dark(Count { start: 0, duration: 1, a: 0, b: 2 })
}

test "a datagram with a bad, missing or extra field is refused" {
  text = each(
    "",
    "MOVE key monday 1",
    "MOVE key monday 0 5",
    "MOVE key monday 200001 5",
    "MOVE key mon/day 1 5",
    "MOVE key monday 1 100000000000001",
    "MOVE key monday 1 5\nMOVE key monday 2 6",
    "SET key monday 1 5 X",
    "SET key monday 1 5 H 0",
    "SET key monday 1 5 H 100",
    "SET key monday 1 5 H +2",
    "SET key monday 1 5 H 2 2",
    "COUNT key monday 1 5 0 7 7",
    "COUNT key monday 1 5 86400001 7 7",
    "COUNT key monday 1 5 10 -7 7",
    "COUNT key monday 1 5 10 7 1000000000001",
    "DARK key monday 1 5 10 7 99999999999999999999999",
  )
  expect parse(text) is none
}

test "any count reads back as it was written" (number: Number, count: Count) {
  text = "COUNT key monday {number} {count.start} {count.duration} {count.a} {count.b}"
  expect parse(text) == Datagram { key: "key", session: "monday", number, record: :count(count) }
}
