// Runs the built server on real sockets. A bench sends the largest session that's allowed, and
// leaves out some datagrams and repeats others. Then a class reads it at once, before and after a
// kill.
import exec
import settings
import tasks
import ./drive { ask, deliver, key, max_records, start_server }

// The state is (0.6, 0, -0.8), and B is half as efficient as A. These are each setting's clicks.
const turns: [(Str, Int, Int); 6] = [
  ("H", 800_000_000_000, 100_000_000_000),
  ("V", 200_000_000_000, 400_000_000_000),
  ("D", 500_000_000_000, 250_000_000_000),
  ("A", 500_000_000_000, 250_000_000_000),
  ("R", 100_000_000_000, 450_000_000_000),
  ("L", 900_000_000_000, 50_000_000_000),
]

// Each hundred records are a move, a setting, a count that spans them, and 97 good counts.
fn datagram(number: Int) -> Text {
  (letter, a, b) = turns[(number - 1) / 100 % 6]
  head = "{key} long {number}"
  match (number - 1) % 100 {
    0 => "MOVE {head} {number * 1000}"
    1 => "SET {head} {number * 1000} {letter}"
    2 => "COUNT {head} {number * 1000 - 2000} 3000 1000000000000 1000000000000"
    else => "COUNT {head} {number * 1000} 1000 {a} {b}"
  }
}

fn main() {
  port = settings.port("PORT") else panic("PORT isn't set")
  server = start_server(port)
  :ok(socket) = Udp.connect("127.0.0.1", port) else panic("there's no socket")
  began = Clock.monotonic()
  numbers = List.filled_by(max_records, i => i + 1)
  for batch in numbers.chunks(200) { deliver(socket, batch, "OK long ", datagram) }

  sent = Clock.monotonic()
  reports = tasks.map_index(30, _ => ask(port))
  Log.line("sending took {sent - began}, and 30 reports took {Clock.monotonic() - sent}")
  expected = [
    "records 200000 missing 0",
    "counts used 194000 dark 0 moving 2000 unset 0 waiting 0",
    "detectors 0.5000 +- 0.0001",
    "s1 0.6000 +- 0.0001",
    "s2 0.0000 +- 0.0001",
    "s3 -0.8000 +- 0.0001",
    "fidelity 1.0000 +- 0.0001",
    "drift s1 none",
  ]
  for line in expected {
    if not reports.all(report => report.has(line)) { panic("a report lacks a line") }
  }

  _ = exec.stop(server, :kill, 10s)
  restarted = start_server(port)
  if ask(port) != reports[0] { panic("the report changed in a restart") }
  if exec.stop(restarted, :term, 10s) is not :exited(0) { panic("the server didn't stop cleanly") }
}
