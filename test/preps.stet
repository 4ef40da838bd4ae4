// Runs the built server on the largest session that's allowed, spread over all 99 preparations, and
// times a report, a density matrix and the list.
import exec
import net
import settings
import ./drive { ask, deliver, key, max_records, start_server }

// The state is pure, at (0.6, 0, -0.8) in odd preparations, and the opposite in even ones. B is
// half as efficient as A. These are each setting's clicks in the odd ones.
const turns: [(Str, Int, Int); 6] = [
  ("H", 8000, 1000),
  ("V", 2000, 4000),
  ("D", 5000, 2500),
  ("A", 5000, 2500),
  ("R", 1000, 4500),
  ("L", 9000, 500),
]

// Each hundred records are a setting, a background check and 98 counts.
fn datagram(number: Int) -> Text {
  block = (number - 1) / 100
  prep = block / 6 % 99 + 1
  (letter, a, b) = turns[block % 6]
  head = "{key} tuning {number} {number * 1000}"
  match (number - 1) % 100 {
    0 => "SET {head} {letter} {prep}"
    1 => "DARK {head} 1000 0 0"
    _ if prep % 2 == 1 => "COUNT {head} 1000 {a} {b}"
    else => "COUNT {head} 1000 {2 * b} {a / 2}"
  }
}

fn ask_in_time(port: net.Port, request: Str) -> List<Text> {
  began = Clock.monotonic()
  lines = ask(port, request)
  took = Clock.monotonic() - began
  Log.line("{lines.size} lines took {took}")
  if took > 2s { panic("an answer took over two seconds") }
  lines
}

fn main() {
  port = settings.port("PORT") else panic("PORT isn't set")
  server = start_server(port)
  :ok(socket) = Udp.connect("127.0.0.1", port) else panic("there's no socket")
  numbers = List.filled_by(max_records, i => i + 1)
  for batch in numbers.chunks(200) { deliver(socket, batch, "OK tuning ", datagram) }

  report = ask_in_time(port, "STATE north/tuning/99 0.6 0 -0.8")
  expected = [
    "counts used 1764 dark 2000 moving 0 unset 0 waiting 0 other 194236",
    "detectors 0.5000 +- 0.0001",
    "drift s1 none",
  ]
  if not expected.all(line => report.has(line)) { panic("the report lacks a line") }

  matrix = ask_in_time(port, "MATRIX north/tuning/99")
  entries: List<Text> = [
    "session north/tuning/99",
    "hh 0.8000 +- 0.0002",
    "vv 0.2000 +- 0.0002",
    "hv-real 0.0000 +- 0.0003",
    "hv-imag 0.4000 +- 0.0002",
  ]
  if matrix != entries { panic("the matrix is wrong") }

  list = ask_in_time(port, "PREPS north 0.6 0 -0.8")
  if list.size != 99 { panic("a preparation isn't listed") }
  for i, line in list {
    fidelity = if i % 2 == 0 { "1.0000" } else { "0.0000" }
    if not line.starts_with("prep {i + 1} ")
        or not line.contains(" warnings 0 fidelity {fidelity} ") {
      panic("a line of the list is wrong")
    }
  }

  if exec.stop(server, :term, 10s) is not :exited(0) { panic("the server didn't stop cleanly") }
}
