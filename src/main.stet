// clicks --benches HOST:PORT --students HOST:PORT
//
// Collects detector counts from a teaching lab's benches. BENCH_KEYS lists the benches, as
// `name:key,name:key`, and DATA names the folder for their records.
import cli
import json
import net
import settings
import system
import tasks
import server/config
import server/listener
import server/saved_state
import server/saved_state_disk
import ./collector
import ./datagram
import ./records { Name }
import ./state { database }
import ./talk

// Every record is saved by the one function whose claims say whose it is.
claim never uses state.State.add except [collector.respond]

data Options is cli.Cli {
  benches: net.Address,   // where benches send their records, over UDP
  students: net.Address,  // where students read the results, over TCP
}

// Each bench and its key, in either form that `config.tokens_from_env` takes. That keeps only the
// keys' hashes, and doesn't say whose key it refuses. What's malformed here is left for it to
// report.
fn listed_keys(setting: [u8]) -> List<(Text, List<u8>)> {
  if setting.trim_start().starts_with("\{") {
    benches = json.decode<Map<Text, Text>>(setting) catch _ { return [] }
    return benches.map((key, bench) => (bench, copy key.bytes))
  }

  setting.split(',').filter_map(pair => {
    (bench, key) = pair.cut(':')
    (bench.utf8_lossy(), copy (try key))
  })
}

fn read_bench_keys() -> config.Tokens {
  if settings.secret("BENCH_KEYS") is some(setting) {
    for (bench, key) in listed_keys(setting.expose().exact_bytes()) {
      // What isn't a name may be part of a key, so it's never printed.
      if Name.of(bench) is not none and not datagram.can_carry(key) {
        fail config.exit_error(2, "BENCH_KEYS: the key of {bench} can't be one word of a datagram")
      }
    }
  }

  keys = config.tokens_from_env("BENCH_KEYS")
  if keys.names().any(name => Name.of(name) is none) {
    fail config.exit_error(2, "BENCH_KEYS: a name is 1 to 64 letters, digits, - _ or .")
  }

  keys
}

fn serve(options: Options, keys: config.Tokens) {
  socket = net.listen_udp(options.benches.host, options.benches.port)
  benches = keys.names()
  has_listened = listener.serve(
    options.students.host,
    options.students.port,
    talk.options,
    _ => Console.line("ready"),
    connection => talk.handle_connection(edit connection, benches),
    talk.send_goodbye,
    background: () => {
      collector.serve(socket, keys)
      if not tasks.is_canceled() {
        Log.line("the benches' socket failed")
        tasks.quit(1)
      }
    },
  )
  if not has_listened { tasks.quit(1) }
}

// The exit code is 2 for a bad setting, 3 if the data is in use, 4 if it's damaged, and 1 for any
// other failure.
fn main() {
  system.private_file_modes()
  options = cli.read<Options>("clicks")
  keys = read_bench_keys()
  with saved_state.Store = saved_state_disk.open(database) {
    database.upkeep().run(() => serve(options, keys))
  }
}
