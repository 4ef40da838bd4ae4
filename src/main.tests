// These tests run the real main on a simulated network, disk and clock.
import tasks
import server/scenarios { power_loss, set_disk_fault, start, udp_connect_to, wait, write_bytes }

with scenarios

const north = "north-key-0123456789"
const south = "south-key-0123456789"

fn with_server(scenario: fn()) {
  scenarios.run(
    main,
    settings: ["--benches", "127.0.0.1:8090", "BENCH_KEYS=north:{north},south:{south}"],
    scenario,
  )
}

// Sends a datagram, and returns the reply, which is empty if there wasn't one.
fn send(text: Str, socket: Str = "bench") -> Text {
  udp_connect_to(socket, 8090)
  write_bytes(socket, text, 5s).bytes().utf8_lossy().trim_end()
}

test "a record can be repeated, but not replaced" {
  with_server(() => {
    for _ in 0..2 {
      expect send("COUNT {north} monday 1 0 1000 70 30") == "OK monday 1"
    }

    expect send("COUNT {north} monday 1 0 1000 71 30") == "ERR conflict monday 1"
    expect send("DARK {north} monday 1 0 1000 70 30") == "ERR conflict monday 1"
  })
}

test "each bench and each session has its own numbers" {
  with_server(() => {
    expect send("MOVE {north} monday 1 10") == "OK monday 1"
    expect send("MOVE {south} monday 1 20") == "OK monday 1"
    expect send("MOVE {north} tuesday 1 30") == "OK tuesday 1"
  })
}

test "a bad record or key is refused, and anything else gets no reply" {
  with_server(() => {
    expect send("SET {north} monday 1 0 X") == "ERR syntax"
    expect send("SET north monday 1 0 V") == "ERR key monday 1"
    expect send("ERR syntax") == ""
    expect send("SET {north} monday 1 0 H") == "OK monday 1"
  })
}

test "a record that can't be saved isn't acknowledged" {
  with_server(() => {
    set_disk_fault(:full)
    expect send("MOVE {north} monday 1 10") == "ERR retry monday 1"
    set_disk_fault(:ok)
    expect send("MOVE {north} monday 1 10") == "OK monday 1"
  })
}

test "a repeat isn't acknowledged while the first copy is still being saved" {
  with_server(() => {
    set_disk_fault(:slow(20s))
    replies = tasks.map_index(2, i => {
      wait(1s * i)
      send("MOVE {north} monday 1 10", "socket-{i}")
    })

    expect not replies.has("OK monday 1")
  })
}

test "an acknowledged record survives a power failure" {
  with_server(() => {
    expect send("MOVE {north} monday 1 10") == "OK monday 1"
    power_loss()
    start([])
    expect send("MOVE {north} monday 1 20") == "ERR conflict monday 1"
  })
}

test "of two records that are sent at once with one number, just one is saved" {
  with_server(() => {
    replies = simulate(only: [], () => {
      tasks.map_index(2, i => send("MOVE {north} monday 1 {i}", "socket-{i}"))
    })

    expect replies.sorted() == ["ERR conflict monday 1", "OK monday 1"]
  })
}

test "the same clicks can't be sent again under another number" {
  with_server(() => {
    expect send("COUNT {north} monday 1 0 1000 70 30") == "OK monday 1"
    expect send("COUNT {north} monday 2 0 1000 70 30") == "ERR overlap monday 2"
    expect send("DARK {north} monday 2 999 1000 3 3") == "ERR overlap monday 2"
    expect send("COUNT {north} monday 2 1000 1000 70 30") == "OK monday 2"
    expect send("COUNT {south} monday 2 0 1000 70 30") == "OK monday 2"
  })
}
