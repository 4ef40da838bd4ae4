// These tests run the real main on a simulated network, disk and clock.
import json
import tasks
import server/scenarios {
  checkpoint, kill, power_loss, send_sigterm, set_disk_fault, start, udp_connect_to, wait,
  write_bytes,
}
import ./printed { measure }

with scenarios

const north = "north-key-0123456789"
const south = "south-key-0123456789"
const north2 = "north2-key-0123456789"  // One bench's name begins with another's.

fn with_server(scenario: fn()) {
  scenarios.run(
    main,
    settings: [
      "--benches",
      "127.0.0.1:8091",
      "--students",
      "127.0.0.1:8090",
      "BENCH_KEYS=north:{north},south:{south},north2:{north2}",
    ],
    scenario,
  )
}

// Sends a datagram, and returns the reply, which is empty if there wasn't one.
fn send(text: Str, socket: Str = "bench") -> Text {
  udp_connect_to(socket, 8091)
  write_bytes(socket, text, 5s).bytes().utf8_lossy().trim_end()
}

fn send_all(datagrams: [Str]) {
  for text in datagrams { expect send(text).starts_with("OK ") }
}

fn ask(request: Str, connection: Str = "student") -> Text {
  write_bytes(connection, "{request}\n", 5s).bytes().utf8_lossy().trim_end()
}

// Returns the rest of the reply's line that begins with this label.
fn field(reply: Str, label: Str) -> Text {
  reply.lines().filter_map(line => line.strip_prefix("{label} ")).join("\n")
}

test "a record can be repeated, but not replaced" {
  with_server(() => {
    for _ in 0..2 {
      expect send("COUNT {north} monday 1 0 1000 70 30") == "OK monday 1"
    }

    expect send("COUNT {north} monday 1 0 1000 71 30") == "ERR conflict monday 1"
    expect send("DARK {north} monday 1 0 1000 70 30") == "ERR conflict monday 1"
  })
}

test "each bench and each session has its own numbers" {
  with_server(() => {
    expect send("MOVE {north} monday 1 10") == "OK monday 1"
    expect send("MOVE {south} monday 1 20") == "OK monday 1"
    expect send("MOVE {north} tuesday 1 30") == "OK tuesday 1"
  })
}

test "a bad record or key is refused, and anything else gets no reply" {
  with_server(() => {
    expect send("SET {north} monday 1 0 X") == "ERR syntax"
    expect send("SET north monday 1 0 V") == "ERR key monday 1"
    expect send("ERR syntax") == ""
    expect send("SET {north} monday 1 0 H") == "OK monday 1"
  })
}

test "a key that's nearly right learns nothing, and saves nothing" {
  with_server(() => {
    send_all(["MOVE {north} monday 1 10"])
    for guess in [north[..north.size - 1], "{north}0", north.upper_ascii(), "north:{north}"] {
      expect send("MOVE {guess} monday 1 10") == "ERR key monday 1"
      expect send("MOVE {guess} monday 1 20") == "ERR key monday 1"
      expect send("MOVE {guess} monday 2 20") == "ERR key monday 2"
    }

    expect field(ask("STATE north"), "records") == "1 missing 0"
  })
}

// Starts the server again with these keys. Returns its exit codes, and all that it printed or
// logged.
fn restart_with(keys: Str) -> (List<Int>, Text) {
  kill()
  since = checkpoint()
  start(["BENCH_KEYS={keys}"])
  (since.exit_codes(), "{since.output()}{since.log_lines().join("\n")}")
}

test "a key with a space stops the server, which names the bench and not the key" {
  with_server(() => {
    (exit_codes, said) = restart_with("north:abcdefghijklmnop qrstuvwxyz0123456789")
    expect exit_codes == [2] and said.contains("north")
    expect ["ready", "abcdefghijklmnop", "qrstuvwxyz0123456789"].all(
      part => not said.contains(part)
    )
  })
}

test "an empty key is refused by name" {
  with_server(() => {
    (exit_codes, said) = restart_with(each("west:", `{"":"west"}`))
    expect exit_codes == [2] and said.contains("west")
  })
}

test "what can't be a bench's name isn't printed, since it may be the rest of a key" {
  with_server(() => {
    (exit_codes, said) = restart_with("west:{north},sec/ret:c d")
    expect exit_codes == [2] and not said.contains("sec/ret")
  })
}

// What may come before, between or after the secret parts of a key.
table Filler     | text: Str | is_blank: Bool {
  nothing        | ""        | false
  colon          | ":"       | false
  accent         | "é"       | false
  no_break_space | "\u{a0}"  | false
  space          | " "       | true
  tab            | "\t"      | true
  line_feed      | "\n"      | true
  carriage       | "\r"      | true
  form_feed      | "\u{c}"   | true
}

type Spot = Int where 0 <= it <= 2
type KeySize = Int where 499 <= it <= 504  // The shortest record has 11 bytes besides its key.

test "the server starts just if a bench can send its key, and otherwise says whose it is" (
  filler: Filler,
  spot: Spot,
  padded_size: KeySize?,
  is_json: Bool,
  is_first: Bool,
) {
  set_time_limit(120s)
  secrets = ["abcdefghijklmnop", "qrstuvwxyz0123456789"]
  var parts: List<Text> = [secrets[0], secrets[1]]
  parts.insert(spot, filler.text)
  var key = parts.join("")
  if padded_size is some(size) { key.insert(key.size / 4, "z".repeat(size - key.size)) }

  var pairs: List<(Text, Text)> = [(north, "north")]
  pairs.insert(if is_first { 0 } else { 1 }, (key, "west"))
  keys = if is_json {
    json.encode(Map.of_pairs(pairs))
  } else {
    pairs.map(pair => "{pair.1}:{pair.0}").join(",")
  }

  with_server(() => {
    (exit_codes, said) = restart_with(keys)
    expect secrets.all(secret => not said.contains(secret[..8]))
    if filler.is_blank or key.size > 501 {
      expect exit_codes == [2] and said.contains("west")
      expect not said.contains("ready") and not said.contains("north")
    } else {
      expect exit_codes == [] and send("MOVE {key} s 1 0") == "OK s 1"
    }
  })
}

test "a datagram of 512 bytes is read, and a longer one isn't cut short and saved" {
  with_server(() => {
    expect send("MOVE {north} monday 1 {10.zero_pad(513 - 35)}") == ""
    longest = "MOVE {north} monday 1 {10.zero_pad(512 - 35)}"
    expect longest.size == 512 and send(longest) == "OK monday 1"
  })
}

test "a record that can't be saved isn't acknowledged" {
  with_server(() => {
    set_disk_fault(:full)
    expect send("MOVE {north} monday 1 10") == "ERR retry monday 1"
    set_disk_fault(:ok)
    expect send("MOVE {north} monday 1 10") == "OK monday 1"
  })
}

test "a repeat isn't acknowledged while the first copy is still being saved" {
  with_server(() => {
    set_disk_fault(:slow(20s))
    replies = tasks.map_index(2, i => {
      wait(1s * i)
      send("MOVE {north} monday 1 10", "socket-{i}")
    })

    expect not replies.has("OK monday 1")
  })
}

test "an acknowledged record survives a power failure" {
  with_server(() => {
    expect send("MOVE {north} monday 1 10") == "OK monday 1"
    power_loss()
    start([])
    expect send("MOVE {north} monday 1 20") == "ERR conflict monday 1"
  })
}

test "of two records that are sent at once with one number, just one is saved" {
  with_server(() => {
    replies = simulate(only: [], () => {
      tasks.map_index(2, i => send("MOVE {north} monday 1 {i}", "socket-{i}"))
    })

    expect replies.sorted() == ["ERR conflict monday 1", "OK monday 1"]
  })
}

test "the same clicks can't be sent again under another number" {
  with_server(() => {
    expect send("COUNT {north} monday 1 0 1000 70 30") == "OK monday 1"
    expect send("COUNT {north} monday 2 0 1000 70 30") == "ERR overlap monday 2"
    expect send("DARK {north} monday 2 999 1000 3 3") == "ERR overlap monday 2"
    expect send("COUNT {north} monday 2 1000 1000 70 30") == "OK monday 2"
    expect send("COUNT {south} monday 2 0 1000 70 30") == "OK monday 2"
  })
}

test "of counts that overlap and are sent at once, just one is saved, and it outlasts a restart" {
  with_server(() => {
    counts = List.filled_by(3, i => "COUNT {north} monday {i + 1} {i * 100} 1000 70 30")
    replies = simulate(only: [], () => tasks.map_index(3, i => send(counts[i], "socket-{i}")))
    expect replies.count(reply => reply.starts_with("OK ")) == 1
    expect replies.count(reply => reply.starts_with("ERR overlap ")) == 2

    power_loss()
    start([])
    expect counts.map(count => send(count)) == replies
  })
}

test "a count waits for a lost record, and is then used or left out" {
  with_server(() => {
    send_all([
      "SET {north} monday 1 0 H",
      "COUNT {north} monday 3 0 1000 70 30",
      "COUNT {north} monday 5 1000 1000 70 30",
    ])
    expect field(ask("STATE north"), "records") == "3 missing 2"
    expect field(ask("STATE north"), "counts") == "used 0 dark 0 moving 0 unset 0 waiting 2"

    send_all(["MOVE {north} monday 4 1500", "SET {north} monday 2 10 H"])
    expect field(ask("STATE north"), "records") == "5 missing 0"
    expect field(ask("STATE north"), "counts") == "used 1 dark 0 moving 1 unset 0 waiting 0"
  })
}

test "a record that got ERR syntax is missing until a good one takes its number" {
  with_server(() => {
    send_all(["SET {north} monday 1 0 H"])
    expect send("COUNT {north} monday 2 0 0 800 200") == "ERR syntax"
    send_all([
      "COUNT {north} monday 3 1000 1000 800 200",
      "COUNT {north} monday 4 2000 1000 800 200",
    ])
    expect field(ask("STATE north"), "records") == "3 missing 1"
    expect field(ask("STATE north"), "counts") == "used 0 dark 0 moving 0 unset 0 waiting 2"

    send_all(["COUNT {north} monday 2 0 1000 800 200"])
    expect field(ask("STATE north"), "records") == "4 missing 0"
    expect field(ask("STATE north"), "counts") == "used 3 dark 0 moving 0 unset 0 waiting 0"
  })
}

// The third record overlaps the second by a millisecond.
fn send_with_refusal() {
  send_all(["SET {north} monday 1 0 H", "COUNT {north} monday 2 0 1001 800 200"])
  expect send("COUNT {north} monday 3 1000 1000 800 200") == "ERR overlap monday 3"
  send_all(["COUNT {north} monday 4 2000 1000 800 200", "COUNT {north} monday 5 3000 1000 800 200"])
}

test "a refused count holds up no others, even after a restart or a repeat" {
  with_server(() => {
    send_with_refusal()
    reply = ask("STATE north")
    expect field(reply, "counts") == "used 3 dark 0 moving 0 unset 0 waiting 0"
    expect field(reply, "records") == "4 missing 0 refused 1"

    kill()
    start([])
    expect ask("STATE north", "after-the-kill") == reply
    expect send("COUNT {north} monday 3 1000 1000 800 200") == "ERR overlap monday 3"
    expect ask("STATE north", "after-the-kill") == reply
  })
}

test "a lost record still holds up counts after a refusal, and a count may take the refused number" {
  with_server(() => {
    send_with_refusal()
    send_all(["COUNT {north} monday 7 5000 1000 800 200"])
    expect field(ask("STATE north"), "records") == "5 missing 1 refused 1"
    expect field(ask("STATE north"), "counts") == "used 3 dark 0 moving 0 unset 0 waiting 1"

    send_all(["COUNT {north} monday 3 1001 999 800 200"])
    expect field(ask("STATE north"), "records") == "6 missing 1"
    expect field(ask("STATE north"), "counts") == "used 4 dark 0 moving 0 unset 0 waiting 1"
  })
}

test "a move that takes a refused number takes back the counts that it spoiled" {
  with_server(() => {
    send_with_refusal()
    send_all(["MOVE {north} monday 3 2500"])
    expect field(ask("STATE north"), "records") == "5 missing 0"
    expect field(ask("STATE north"), "counts") == "used 1 dark 0 moving 2 unset 0 waiting 0"
  })
}

test "a refusal isn't given until it's on disk" {
  with_server(() => {
    send_all(["COUNT {north} monday 1 0 1001 800 200"])
    overlapping = "COUNT {north} monday 2 1000 1000 800 200"
    set_disk_fault(:full)
    expect send(overlapping) == "ERR retry monday 2"
    expect field(ask("STATE north"), "records") == "1 missing 0"

    set_disk_fault(:slow(20s))
    replies = tasks.map_index(2, i => {
      wait(1s * i)
      send(overlapping, "socket-{i}")
    })

    expect not replies.has("ERR overlap monday 2")
  })
}

test "whatever fails, a refusal that was given is kept, and a repeat is counted once" {
  with_server(() => {
    send_all(["SET {north} monday 1 0 H", "COUNT {north} monday 2 0 1001 800 200"])
    overlapping = "COUNT {north} monday 3 1000 1000 800 200"
    replies = simulate(() => tasks.map_index(2, i => send(overlapping, "socket-{i}")))
    if not replies.has("ERR overlap monday 3") {
      expect send(overlapping) == "ERR overlap monday 3"
    }

    power_loss()
    start([])
    expect field(ask("STATE north"), "records") == "2 missing 0 refused 1"
  })
}

test "a move gets its number, even if an overlapping count is sent under it at the same time" {
  with_server(() => {
    send_with_refusal()
    rivals = ["COUNT {north} monday 6 3999 1000 800 200", "MOVE {north} monday 6 3500"]
    replies = simulate(only: [], () => tasks.map_index(2, i => send(rivals[i], "socket-{i}")))
    expect replies[0] is "ERR overlap monday 6" | "ERR conflict monday 6"
    expect replies[1] == "OK monday 6"
    expect field(ask("STATE north"), "records") == "5 missing 0 refused 1"
    expect field(ask("STATE north"), "counts") == "used 2 dark 0 moving 1 unset 0 waiting 0"
  })
}

test "students get a bench's latest session, unless they name another" {
  with_server(() => {
    send_all([
      "MOVE {north} friday 1 0",
      "MOVE {north} fri 1 0",
      "MOVE {north} friday 2 5",
      "MOVE {south} monday 1 0",
    ])
    expect ask("BENCHES") == "bench north\nbench north2\nbench south\nEND"
    expect ask("SESSIONS north") == "session fri\nsession friday\nEND"
    expect ask("STATE north").starts_with("session north/fri\nrecords 1 ")
    expect ask("STATE north/friday").starts_with("session north/friday\nrecords 2 ")
    expect ask("STATE north/monday") == "ERR no-data"
    expect ask("STATE west") == "ERR no-data"
  })
}

test "a session's name may have 64 letters, but not 65" {
  with_server(() => {
    longest = "x".repeat(64)
    expect send("MOVE {north} {longest} 1 0") == "OK {longest} 1"
    expect field(ask("STATE north/{longest}"), "records") == "1 missing 0"
    expect send("MOVE {north} {longest}x 1 0") == "ERR syntax"
    expect ask("STATE north/{longest}x") == "ERR syntax"
  })
}

test "requests that are sent together, with carriage returns, are answered in turn" {
  with_server(() => {
    reply = write_bytes("student", "STATE north/never\r\nBENCHES\r\n", 5s)
    expect reply.bytes() == "ERR no-data\nbench north\nbench north2\nbench south\nEND\n"
  })
}

test "a line that isn't a request closes the connection" {
  with_server(() => {
    reply =
      write_bytes("student", "{each("HELLO", "STATE north/", "x".repeat(600))}\nBENCHES\n", 1s)
    expect reply.bytes() == "ERR syntax\n"
    expect reply.is_closed()
  })
}

test "a shutdown doesn't wait for an idle student" {
  with_server(() => {
    expect ask("SESSIONS north") == "END"
    since = checkpoint()
    send_sigterm()
    expect since.exit_codes() == [0] and checkpoint().at - since.at < 1000
  })
}

// This runs many times, with a crash, a power loss or a disk fault at each write in turn.
test "whatever fails, an acknowledged count is kept, and a resent one is used once" {
  with_server(() => {
    send_all(["SET {north} monday 1 0 H"])
    counts = ["COUNT {north} monday 2 0 1000 70 30", "COUNT {north} monday 3 1000 1000 70 30"]
    replies = simulate(() => tasks.map_index(2, i => send(counts[i], "socket-{i}")))

    for i, reply in replies {
      if not reply.starts_with("OK ") { expect send(counts[i]) == "OK monday {i + 2}" }
    }

    power_loss()
    start([])
    expect field(ask("STATE north"), "counts") == "used 2 dark 0 moving 0 unset 0 waiting 0"
  })
}

// The light is 0.6 along s1 and -0.8 along s3. B is half as efficient as A, and their backgrounds
// are 1,000 and 400 clicks a second.
fn send_experiment() {
  send_all([
    "DARK {north} monday 1 0 10000 10000 4000",
    "SET {north} monday 2 10000 H",
    "COUNT {north} monday 3 10000 1000 801000 100400",
    "MOVE {north} monday 4 11500",
    "COUNT {north} monday 5 11000 1000 500000 500000",
    "SET {north} monday 6 12000 V",
    "COUNT {north} monday 7 12000 2000 402000 800800",
    "SET {north} monday 8 14000 R",
    "COUNT {north} monday 9 14000 1000 101000 450400",
  ])
}

test "a student reads the corrected state, with the unmeasured direction unknown" {
  with_server(() => {
    send_experiment()
    reply = ask("STATE north")
    expect field(reply, "counts") == "used 3 dark 1 moving 1 unset 0 waiting 0"
    expect field(reply, "background") == "1000.00 400.00"
    expect field(reply, "detectors").starts_with("0.5000 +- 0.001")
    expect field(reply, "s1").starts_with("0.6000 +- 0.000")
    expect field(reply, "s2") == "unknown"
    expect field(reply, "s3").starts_with("-0.8000 +- 0.000")
    expect field(reply, "next") == "D unmeasured"
  })
}

test "a student is told when the state has drifted" {
  with_server(() => {
    send_experiment()
    send_all(["COUNT {north} monday 10 15000 1000 101000 450400"])
    expect field(ask("STATE north"), "drift") == "s1 unknown\ns2 unknown\ns3 none"

    send_all(["COUNT {north} monday 11 16000 1000 151000 425400"])
    expect field(ask("STATE north"), "drift s3") == "0.1000 +- 0.0010 at 16000"
    for verb in ["STATE", "MATRIX"] {
      expect field(ask("{verb} north"), "warning").ends_with("drift")
    }
  })
}

test "impossible counts give a possible state, and a warning" {
  with_server(() => {
    send_all([
      "SET {north} monday 1 0 H",
      "COUNT {north} monday 2 0 1000 5000 0",
      "SET {north} monday 3 1000 D",
      "COUNT {north} monday 4 1000 1000 5000 0",
    ])
    reply = ask("STATE north")
    expect field(reply, "warning") == "outside-sphere\nno-background"
    squares = ["s1", "s2"].sum(label => measure(lines_of(reply), label).value().powi(2))
    expect 0.999 < squares <= 1.0
  })
}

test "each student is told the closeness to their own target" {
  with_server(() => {
    send_experiment()
    targets = ["L", "0.6 0 -0.8", "D", ""]
    replies = tasks.map_index(4, i => ask("STATE north {targets[i]}", "student-{i}"))
    expect replies.map(reply => copy field(reply, "fidelity").cut(' ').0)
      == ["0.9000", "1.0000", "unknown", ""]
    expect ask("STATE north 1 1 1") == "ERR syntax"
  })
}

test "a target within 0.01 of the surface is pure, and one that's further out is refused" {
  with_server(() => {
    send_all(["DARK {north} monday 1 0 10000 1000 1000"])
    send_counts("monday", number: 2, time: 10_000, [("H", 8100, 2100), ("V", 2100, 8100)])
    for size in ["0.991", "1.009"] {
      expect field(ask("STATE north {size} 0 0"), "fidelity") == "0.8000 +- 0.0029"
    }

    expect field(ask("STATE north 0.989 0 0"), "fidelity") == "unknown"
    expect ask("STATE north 1.011 0 0") == "ERR syntax"
  })
}

test "neither the order of datagrams nor their repeats change the report" (order: List<u8>) {
  records = [
    "SET ? 1 0 H",
    "COUNT ? 2 0 9 70 30",
    "MOVE ? 3 12",
    "COUNT ? 4 9 9 5 90",
    "SET ? 5 20 V",
    "COUNT ? 6 20 9 40 55",
  ]
  with_server(() => {
    for record in records { send_all([record.replace("?", "{north} monday")]) }
    for i in order.first_items(12).map(n => Int(n) % 6) + [5, 3, 1, 0, 4, 2] {
      send_all([records[i].replace("?", "{south} monday")])
    }

    expect ask("STATE south").replace("south", "north") == ask("STATE north")
  })
}

// With so few values, generated records often share a session, a number or a time.
type Small = Int where 1 <= it <= 4
type Kind = move | set | count | dark
data Place { is_north2: Bool, is_monday2: Bool }
data Sent { place: Place, number: Int, kind: Kind, time: Int, duration: Int, prep: Int = 1 }

type Action =
  | send(place: Place, number: Small, kind: Kind, time: Small, duration: Small)
  | send_again
  | lose_power

type Actions = List<Action> where it.size <= 16

fn Place.bench(self) -> Str {
  if @is_north2 { "north2" } else { "north" }
}

fn Place.key(self) -> Str {
  if @is_north2 { north2 } else { north }
}

fn Place.session(self) -> Str {
  if @is_monday2 { "monday2" } else { "monday" }
}

fn Sent.text(self, key: Str, session: Str) -> Text {
  head = "{key} {session} {@number} {@time}"
  match @kind {
    :move => "MOVE {head}"
    :set => "SET {head} {if @duration <= 2 { "H" } else { "D" }} {@prep}"
    :count => "COUNT {head} {@duration} {700 * @number} 300"
    :dark => "DARK {head} {@duration} {@number} 3"
  }
}

fn Sent.overlaps(self, other: Sent) -> Bool {
  @kind is :count | :dark
    and other.kind is :count | :dark
    and @time < other.time + other.duration
    and other.time < @time + @duration
}

fn right_reply(sent: Sent, kept: [Sent]) -> Str {
  peers = kept.filter(other => other.place == sent.place)
  if peers.first_where(other => other.number == sent.number) is some(earlier) {
    return if earlier.text("", "") == sent.text("", "") { "OK" } else { "ERR conflict" }
  }

  if peers.any(other => other.overlaps(sent)) { "ERR overlap" } else { "OK" }
}

// Plays the actions, and compares the server with a plain list of what it should have kept.
fn check_against_list(actions: [Action]) {
  var kept = List<Sent>(), refused = List<Sent>(), places = List<Place>(), latest: Sent? = none
  for action in actions {
    if action is :lose_power {
      power_loss()
      start([])
      continue
    }

    if action is :send(place, number, kind, time, duration) {
      latest = Sent { place, number, kind, time, duration, prep: 1 + duration % 2 }
    }

    sent = latest else continue
    reply = right_reply(sent, kept)
    expect send(sent.text(sent.place.key(), sent.place.session()))
      == "{reply} {sent.place.session()} {sent.number}"
    if reply == "ERR overlap" { refused.push(sent) }
    if reply == "OK" {
      kept.push(sent)
      places.push_unique(sent.place)
    }
  }

  for bench in ["north", "north2"] {
    sessions =
      places.reversed().filter(place => place.bench() == bench).map(place => place.session())
    expect field(ask("SESSIONS {bench}"), "session") == sessions.join("\n")
    if sessions.first() is some(newest) {
      expect ask("STATE {bench}") == ask("STATE {bench}/{newest}")
    }
  }

  // Each report is what its session's records give when they're sent by themselves, in order,
  // and then its refused counts.
  for i, place in places {
    for sent in kept.filter(each => each.place == place).sorted_by(each => each.number) {
      send_all([sent.text(south, "alone-{i}")])
    }

    for sent in refused.filter(each => each.place == place) {
      expect send(sent.text(south, "alone-{i}"))
        == "{right_reply(sent, kept)} alone-{i} {sent.number}"
    }

    name = "{place.bench()}/{place.session()}"
    expect ask("PREPS {name} H") == ask("PREPS south/alone-{i} H")
    expect ask("MATRIX {name}") == ask("MATRIX south/alone-{i}").replace("south/alone-{i}", name)
    expect ask("STATE {name} H") == ask("STATE south/alone-{i} H").replace("south/alone-{i}", name)
  }
}

test "benches and sessions are kept apart, whatever is sent and whenever the power fails" (
  actions: Actions,
) {
  set_time_limit(120s)
  with_server(() => check_against_list(actions))
}

test "names that begin alike are kept apart, even if a session's first records are late" {
  var actions = List<Action>()
  for (number, kind) in [(2, Kind.count), (1, :set)] {
    for i in 0..4 {
      place = Place { is_north2: i % 2 == 0, is_monday2: (i < 2) == (number == 1) }
      actions.push(:send(place, number, kind, time: 1, duration: i + 1))
    }
  }

  with_server(() => check_against_list(actions))
}

// What a careless bench does next.
type Step =
  | next(Kind)
  | prepare(Small)  // It goes on to this preparation, and its later SETs repeat that.
  | count
  | lose_one
  | overlap(is_dark: Bool)   // It counts from the last millisecond of the last good count.
  | reuse(Kind, ago: Small)  // It sends something under the last number that was refused.
  | lose_power

type Steps = List<Step> where it.size <= 16

// One session's records, and each number under which a count was ever refused.
data Ledger { kept: List<Sent> = [], refused: List<Int> = [], prep: Int = 1 }

fn Ledger.send(edit self, number: Int, kind: Kind, time: Int, duration: Int) {
  place = Place { is_north2: false, is_monday2: false }
  sent = Sent { place, number, kind, time, duration, prep: @prep }
  reply = right_reply(sent, @kept)
  expect send(sent.text(north, "monday")) == "{reply} monday {number}"
  if reply == "ERR overlap" { @refused.push_unique(number) }
  if reply == "OK" and not @has(number) { @kept.push(sent) }
}

fn Ledger.has(self, number: Int) -> Bool { @kept.any(sent => sent.number == number) }

// The numbers between these two that never came.
fn Ledger.missing(self, one: Int, other: Int) -> List<Int> {
  List
    .filled_by(max(one, other), number => number)
    .filter(number => number > min(one, other) and not @has(number) and not @refused.has(number))
}

fn Ledger.records_line(self) -> Text {
  highest = (@kept.map(sent => sent.number) + @refused).max() else 0
  refused = @refused.count(number => not @has(number))
  ending = if refused == 0 { "" } else { " refused {refused}" }
  "{@kept.size} missing {@missing(0, highest).size}{ending}"
}

// Here the first record is a SET, and every SET is to H.
fn Ledger.fate(self, count: Sent, prep: Int) -> Text {
  events = @kept.filter(sent => sent.kind is :move | :set)
  last = events
      .filter(event => event.time <= count.time)
      .max_by(event => (event.time, event.number))
    else panic("a SET comes first")
  if not @missing(last.number, count.number).is_empty() { return "waiting" }
  is_spoiled = events.any(
    event => (event.kind is :move or event.prep != last.prep)
      and count.time < event.time < count.time + count.duration
  )
  if last.kind is :move or is_spoiled { return "moving" }
  if count.kind is :dark { "dark" } else if last.prep == prep { "used" } else { "other" }
}

fn Ledger.counts_line(self, prep: Int) -> Text {
  fates = @kept.filter(sent => sent.kind is :count | :dark).map(count => @fate(count, prep))
  ["used", "dark", "moving", "unset", "waiting", "other"]
    .filter(word => word != "other" or fates.has("other"))
    .map(word => "{word} {fates.count(fate => fate == word)}")
    .join(" ")
}

test "whatever is refused, lost or sent in its place, just the right counts are used" (
  steps: Steps,
) {
  set_time_limit(120s)
  with_server(() => {
    var ledger = Ledger {}, number = 2, now = 10, counted_until = 10
    ledger.send(1, :set, 0, 2)
    ledger.send(2, :count, 0, 10)
    for step in steps {
      if step is not :reuse(_, _) | :lose_power { number += 1 }
      match step {
        :next(kind) => ledger.send(number, kind, now, 2)
        :prepare(prep) => {
          ledger.prep = prep
          ledger.send(number, :set, now, 2)
        }
        :count => ledger.send(number, :count, now, 2)
        :lose_one => {}
        :overlap(is_dark) => {
          from = counted_until - 1
          ledger.send(number, if is_dark { :dark } else { :count }, from, now + 2 - from)
        }
        :reuse(kind, ago) => if ledger.refused.last() is some(free) {
          ledger.send(free, kind, now - ago, 1)
        }
        :lose_power => {
          power_loss()
          start([])
        }
      }

      now += 2
      if step is :count | :next(:count | :dark) { counted_until = now }
    }

    sets = ledger.kept.filter(sent => sent.kind is :set)
    latest = sets.max_by(sent => (sent.time, sent.number))?.prep
    for prep in 1..=4 {
      reply = ask("STATE north/monday/{prep}")
      matrix = ask("MATRIX north/monday/{prep}")
      expect matrix.lines()[0] == reply.lines()[0]
      if not sets.any(sent => sent.prep == prep) {
        expect reply == "ERR no-data"
        continue
      }

      expect field(reply, "counts") == ledger.counts_line(prep)
      expect field(reply, "records") == ledger.records_line()
      if latest == prep {
        expect ask("STATE north") == reply and ask("MATRIX north") == matrix
      }
    }
  })
}

// ## Preparations

test "a late SET gives counts to their preparation, and leaving off the number is giving 1" {
  with_server(() => {
    send_all([
      "SET {north} c 1 0 H",
      "COUNT {north} c 2 0 1000 800 200",
      "COUNT {north} c 4 1000 1000 500 500",
      "COUNT {north} c 5 2000 1000 200 800",
    ])
    expect field(ask("STATE north"), "session") == "north/c"
    expect field(ask("STATE north"), "counts") == "used 1 dark 0 moving 0 unset 0 waiting 2"

    send_all(["SET {north} c 3 1500 H 2"])
    expect field(ask("STATE north"), "session") == "north/c/2"
    expect field(ask("STATE north"), "counts") == "used 1 dark 0 moving 1 unset 0 waiting 0 other 1"

    expect send("SET {north} c 1 0 H 1") == "OK c 1"
    expect send("SET {north} c 3 1500 H") == "ERR conflict c 3"
    expect send("SET {north} c 6 3000 H 0") == "ERR syntax"

    send_all(["SET {north} c 6 3000 H", "COUNT {north} c 7 3000 1000 800 200"])
    reply = ask("STATE north")
    expect field(reply, "session") == "north/c/1"
    expect field(reply, "counts") == "used 2 dark 0 moving 1 unset 0 waiting 0 other 1"
    expect field(reply, "drift s1") == "none"

    kill()
    start([])
    expect ask("STATE north", "after-the-kill") == reply
  })
}

// Sends a SET and then a count of one second for each entry, such as "H 2" and its clicks. The
// first has this number and time.
fn send_counts(session: Str, number: Int, time: Int, counts: [(Str, Int, Int)]) {
  for i, (setting, a, b) in counts {
    send_all([
      "SET {north} {session} {number + 2 * i} {time + 1000 * i} {setting}",
      "COUNT {north} {session} {number + 2 * i + 1} {time + 1000 * i} 1000 {a} {b}",
    ])
  }
}

// B is half as efficient as A. The first state is 0.6 along s1, and the second is 0.8 along s2.
fn send_two_preps() {
  send_all(["DARK {north} a 1 0 10000 1000 1000"])
  send_counts("a", number: 2, time: 10_000, [
    ("H", 8100, 1100),
    ("V", 2100, 4100),
    ("D", 5100, 2600),
    ("A", 5100, 2600),
    ("R", 5100, 2600),
    ("H 2", 5100, 2600),
    ("D 2", 9100, 600),
    ("R 2", 5100, 2600),
  ])
}

test "a student can ask for any preparation that a SET names" {
  with_server(() => {
    send_two_preps()
    first = ask("STATE north/a/1")
    expect field(first, "session") == "north/a/1"
    expect field(first, "counts") == "used 5 dark 1 moving 0 unset 0 waiting 0 other 3"
    expect ask("STATE north/a/2") == ask("STATE north/a")
    expect ask("STATE north/a/3") == "ERR no-data"
    expect ask("STATE north/a/{each("0", "100", "", "x", "1/1")}") == "ERR syntax"
  })
}

test "a session's title has no number until a SET names a preparation other than 1" {
  with_server(() => {
    send_all(["DARK {north} a 1 0 1000 5 5"])
    expect field(ask("STATE north"), "session") == "north/a"
    expect ask("STATE north/a/1") == "ERR no-data"

    send_all(["SET {north} a 2 1000 H 1"])
    expect field(ask("STATE north/a/1"), "session") == "north/a"

    send_all(["SET {north} b 1 0 H 99"])
    expect field(ask("STATE north"), "session") == "north/b/99"
    expect ask("STATE north/b/1") == "ERR no-data"
  })
}

fn lines_of(reply: Str) -> List<Text> { reply.lines().map(line => copy line) }

fn is_about(reply: Str, label: Str, expected: F64) -> Bool {
  (measure(lines_of(reply), label).value() - expected).abs() <= 0.002
}

test "a second preparation has its own state, and the first one's background and ratio" {
  with_server(() => {
    send_two_preps()
    second = ask("STATE north")
    expect second.lines()[..4] == [
      "session north/a/2",
      "records 17 missing 0",
      "counts used 3 dark 1 moving 0 unset 0 waiting 0 other 5",
      "background 100.00 100.00",
    ]
    expect is_about(second, "detectors", 0.5)
    expect field(second, "drift") == "s1 unknown\ns2 unknown\ns3 unknown"

    first = ask("STATE north/a/1")
    expect field(first, "warning") == "" and field(second, "warning") == ""
    expect field(first, "detectors") == field(second, "detectors")
    for (label, in_first, in_second) in [("s1", 0.6, 0.0), ("s2", 0.0, 0.8), ("s3", 0.0, 0.0)] {
      expect is_about(first, label, in_first) and is_about(second, label, in_second)
      expect measure(lines_of(second), label).error() < 0.02
    }
  })
}

test "a direction that only other preparations measured is unknown" {
  with_server(() => {
    send_two_preps()
    send_counts("a", number: 18, time: 18_000, [("H 3", 2100, 4100)])
    reply = ask("STATE north/a D")
    expect field(reply, "session") == "north/a/3" and is_about(reply, "s1", -0.6)
    expect ["s2", "s3", "fidelity"].all(label => field(reply, label) == "unknown")
    expect field(reply, "next") == "D unmeasured"
  })
}

test "a student follows the fidelity from one preparation to the next" {
  with_server(() => {
    send_two_preps()
    send_counts("a", number: 18, time: 18_000, [("H 3", 2100, 4100)])
    list = ask("PREPS north/a D")
    expect is_about(list, "prep 1 used 5 warnings 0 fidelity", 0.5)
    expect is_about(list, "prep 2 used 3 warnings 0 fidelity", 0.9)
    expect list.lines()[2..] == ["prep 3 used 1 warnings 0 fidelity unknown", "END"]
    expect ask("PREPS north D") == list
    expect ask("STATE north/a/4") == "ERR no-data"
    expect ask("PREPS north/never") == "ERR no-data" and ask("PREPS south") == "ERR no-data"
    expect ask("PREPS{each(" north/a/1", " north/", " north 1 1 1", "")}") == "ERR syntax"
  })
}

test "a list has no line until there's a SET, and counts a changed background as a warning" {
  with_server(() => {
    send_all(["DARK {north} d 1 0 1000 100 60"])
    expect ask("PREPS north/d") == "END"

    send_counts("d", number: 2, time: 1000, [("H", 2600, 2560)])
    send_all(["DARK {north} d 4 2000 1000 120 50", "DARK {north} d 5 3000 1000 1520 1210"])
    expect field(ask("STATE north"), "session") == "north/d"
    expect field(ask("STATE north"), "warning") == "background-changed"
    expect ask("PREPS north/d") == "prep 1 used 1 warnings 1\nEND"
  })
}

test "a list that's read while a new preparation arrives never has a count under the wrong one" {
  with_server(() => {
    send_counts("a", number: 1, time: 0, [("H", 800, 200)])
    records = ["SET {north} a 3 1000 H 2", "COUNT {north} a 4 1000 1000 200 800"]
    replies = simulate(only: [], () => tasks.map_index(4, i => {
      if i < 2 { send(records[i], "socket-{i}") } else { ask("PREPS north", "student-{i}") }
    }))

    expect replies[..2] == ["OK a 3", "OK a 4"]
    expect replies[2..].all(list => field(list, "prep 1") == "used 1 warnings 1")
    expect field(ask("PREPS north"), "prep") == "1 used 1 warnings 1\n2 used 1 warnings 1"
  })
}

test "opposite settings make a pair only within one preparation, and all pairs are judged" {
  with_server(() => {
    send_all(["DARK {north} b 1 0 10000 0 0"])
    send_counts("b", number: 2, time: 10_000, [("H", 5000, 5000), ("V 2", 1000, 9000)])
    for (prep, s1) in [(1, 0.0), (2, 0.8)] {
      reply = ask("STATE north/b/{prep}")
      expect field(reply, "detectors") == "unknown" and field(reply, "warning") == ""
      expect is_about(reply, "s1", s1) and measure(lines_of(reply), "s1").error() > 0.05
    }

    send_counts("b", number: 6, time: 12_000, [("V", 5000, 5000)])
    for prep in 1..=2 {
      reply = ask("STATE north/b/{prep}")
      expect is_about(reply, "detectors", 1.0) and field(reply, "warning") == "one-pair"
    }

    send_counts("b", number: 8, time: 13_000, [("H 2", 5000, 5000)])
    for prep in 1..=2 {
      expect field(ask("STATE north/b/{prep}"), "warning") == "pairs-disagree"
    }
  })
}

// ## The density matrix

// The state is (0.6, 0.2, -0.4), and B is half as efficient as A.
fn send_mixed_state() {
  send_all(["DARK {north} m 1 0 10000 1000 1000"])
  send_counts("m", number: 2, time: 10_000, [
    ("H 1", 8100, 1100),
    ("V 1", 2100, 4100),
    ("D 1", 6100, 2100),
    ("A 1", 4100, 3100),
    ("R 1", 3100, 3600),
    ("L 1", 7100, 1600),
  ])
}

const mixed_entries: [Str; 5] = [
  "hh 0.8000 +- 0.0036",
  "vv 0.2000 +- 0.0036",
  "hv-real 0.1000 +- 0.0043",
  "hv-imag 0.2000 +- 0.0044",
  "END",
]

fn send_second_state() {
  send_counts("m", number: 14, time: 16_000, [
    ("H 2", 4100, 3100),
    ("D 2", 2100, 4100),
    ("R 2", 7600, 1350),
  ])
}

fn send_unpolarized() {
  send_all(["DARK {north} u 1 0 10000 1000 1000"])
  counts = ["H 1", "V 1", "D 1", "A 1", "R 1", "L 1"].map(setting => (setting, 5100, 5100))
  send_counts("u", number: 2, time: 10_000, counts)
}

test "a student reads the state as a density matrix" {
  with_server(() => {
    send_mixed_state()
    expect ask("STATE north").lines()[5..8]
      == ["s1 0.6000 +- 0.0072", "s2 0.2000 +- 0.0085", "s3 -0.4000 +- 0.0087"]
    answer = ask("MATRIX north")
    expect answer.lines()[0] == "session north/m" and answer.lines()[1..] == mixed_entries
  })
}

test "each preparation has its own matrix, and asking for one changes nothing" {
  with_server(() => {
    send_mixed_state()
    send_second_state()
    before = (ask("STATE north/m"), ask("PREPS north/m H"))

    second = ask("MATRIX north/m")
    expect field(second, "session") == "north/m/2" and second.lines().size == 6
    for (label, value) in [("hh", 0.4), ("vv", 0.6), ("hv-real", -0.3), ("hv-imag", -0.25)] {
      expect (measure(lines_of(second), label).value() - value).abs() <= 0.001
    }

    first = ask("MATRIX north/m/1")
    expect first.lines()[0] == "session north/m/1" and first.lines()[1..] == mixed_entries
    expect (ask("STATE north/m"), ask("PREPS north/m H")) == before
  })
}

test "unpolarized light has zeros with no minus sign" {
  with_server(() => {
    send_mixed_state()
    send_unpolarized()
    expect ask("MATRIX north").lines() == [
      "session north/u",
      "hh 0.5000 +- 0.0037",
      "vv 0.5000 +- 0.0037",
      "hv-real 0.0000 +- 0.0036",
      "hv-imag 0.0000 +- 0.0038",
      "END",
    ]
  })
}

test "a matrix is refused as a report is, and takes no target" {
  with_server(() => {
    send_mixed_state()
    send_second_state()
    for place in ["north/m/3", "north/never", "south", "west"] {
      expect ask("MATRIX {place}") == "ERR no-data"
    }

    rest = each("", " north/m/0", " north/m H", " north/m/1 0 0 1", " north/", " north/m/1/1")
    reply = write_bytes("student", "MATRIX{rest}\nBENCHES\n", 1s)
    expect reply.bytes() == "ERR syntax\n" and reply.is_closed()
  })
}

test "a matrix is the same after a kill" {
  with_server(() => {
    send_mixed_state()
    send_second_state()
    send_unpolarized()
    requests = ["MATRIX north/m/2", "MATRIX north/u"]
    before = requests.map(request => ask(request))
    expect before.map(answer => field(answer, "session")) == ["north/m/2", "north/u"]

    kill()
    start([])
    expect requests.map(request => ask(request, "after-the-kill")) == before
  })
}

test "a matrix shows what wasn't measured as unknown, and warns until the background is checked" {
  with_server(() => {
    send_all(["MOVE {north} w 1 0"])
    expect ask("MATRIX north")
      == "session north/w\nhh unknown\nvv unknown\nhv-real unknown\nhv-imag unknown\nEND"

    send_counts("w", number: 2, time: 1000, [("D", 8000, 2000), ("A", 2000, 8000)])
    answer = ask("MATRIX north")
    expect is_about(answer, "hv-real", 0.3)
    expect ["hh", "vv", "hv-imag"].all(label => field(answer, label) == "unknown")
    expect answer.lines()[5..] == ["warning no-background", "warning one-pair", "END"]

    send_all(["DARK {north} w 6 3000 10000 0 0"])
    expect ask("MATRIX north").lines()[5..] == ["warning one-pair", "END"]
  })
}

test "a matrix that's read while a new preparation arrives is of the one that it names" {
  with_server(() => {
    send_counts("a", number: 1, time: 0, [("H", 800, 200)])
    before = ask("MATRIX north")
    send_all(["COUNT {north} a 4 1000 1000 200 800"])
    replies = simulate(only: [], () => tasks.map_index(3, i => {
      if i == 0 { send("SET {north} a 3 1000 H 2") } else { ask("MATRIX north", "student-{i}") }
    }))

    after = ask("MATRIX north")
    expect field(before, "session") == "north/a" and is_about(before, "hh", 0.8)
    expect field(after, "session") == "north/a/2" and is_about(after, "hh", 0.2)
    expect replies[0] == "OK a 3" and replies[1..].all(reply => reply == before or reply == after)
  })
}
