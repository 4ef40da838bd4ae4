// Runs the built server on the largest session that's allowed, with nearly all of its counts
// refused, and reads it after a kill.
import exec
import settings
import ./drive { ask, deliver, key, max_records, start_server }

// Every count but the first and the last overlaps the first.
fn datagram(number: Int) -> Text {
  head = "{key} stuck {number}"
  if number == 1 { return "SET {head} 0 H" }
  "COUNT {head} {if number == max_records { 1000 } else { 0 }} 1000 800 200"
}

fn main() {
  port = settings.port("PORT") else panic("PORT isn't set")
  server = start_server(port)

  // Each kind of reply has its own socket, so that a late one isn't taken for the other kind.
  :ok(good) = Udp.connect("127.0.0.1", port) else panic("there's no socket")
  :ok(bad) = Udp.connect("127.0.0.1", port) else panic("there's no socket")
  deliver(good, [1, 2, max_records], "OK stuck ", datagram)
  for batch in List.filled_by(max_records - 3, i => i + 3).chunks(200) {
    deliver(bad, batch, "ERR overlap stuck ", datagram)
  }

  _ = exec.stop(server, :kill, 10s)
  restarted = start_server(port)
  report = ask(port)
  if not report.has("records 3 missing 0 refused 199997") { panic("a refusal was lost") }
  if not report.has("counts used 2 dark 0 moving 0 unset 0 waiting 0") {
    panic("a refused count was used, or held up another")
  }

  if exec.stop(restarted, :term, 10s) is not :exited(0) { panic("the server didn't stop cleanly") }
}
