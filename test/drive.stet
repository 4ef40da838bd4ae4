// What the scripts use to start the built server, and to play a bench and a student.
import exec
import net
import streams
import tasks

pub const max_records = 200_000
pub const key = "north-key-0123456789"

// Sends the records until each has been answered, by `answer` and then its number. It leaves out
// some datagrams and repeats others.
pub fn deliver(socket: net.Socket, numbers: [Int], answer: Str, datagram: fn(Int) -> Text) {
  var pending = Set.of(numbers)
  for attempt in 0..30 {
    var sent = 0
    for number in pending {
      copies = if attempt == 0 and number % 499 == 0 { 0 } else if number % 50 == 0 { 2 } else { 1 }
      for _ in 0..copies { _ = Udp.write(socket, datagram(number)) }
      sent += copies
    }

    for _ in 0..sent {
      var bytes = List<u8>()
      if tasks.limit_waits(2s, () => Udp.receive(socket, edit bytes, 512)) is not :ok(_, _) {
        break
      }

      reply = bytes.utf8_lossy()
      number = reply.trim().strip_prefix(answer)?.to_int() else panic("a reply was wrong")
      pending.swap_remove(number)
    }

    if pending.is_empty() { return }
  }

  panic("some records were never answered")
}

pub fn ask(port: net.Port, request: Str = "STATE north 0.6 0 -0.8") -> List<Text> {
  connection = net.connect("127.0.0.1", port)
  connection.add("{request}\n")
  var reader = streams.LineReader.new(512), lines = List<Text>()
  while connection.next_line(edit reader) and reader.line() != "END" {
    if reader.line().starts_with("ERR") { panic("a request was refused") }
    lines.push(reader.line().utf8_lossy())
  }

  lines
}

pub fn start_server(port: net.Port) -> exec.Child {
  program = Env.get("PROGRAM") else panic("PROGRAM isn't set")
  address = "127.0.0.1:{port}"
  command = exec.any_program(program, ["--benches", address, "--students", address])
  keys = exec.EnvVar { name: "BENCH_KEYS", value: "north:north-key-0123456789" }
  :started(server) = exec.start(command, exec.Start {
    output: :pipe,
    error: :inherit,
    settings: [keys],
  }) else panic("the server didn't start")

  if Exec.stream(server, :output)?.next() is none { panic("the server didn't start") }
  server
}
