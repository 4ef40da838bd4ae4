// Takes the benches' datagrams, and acknowledges each record once it's on disk.
import net
import tasks
import server/auth
import server/config
import server/rules
import server/saved_state
import ./datagram
import ./records { Name }
import ./state { Intake, State, database }

data Arrival { sender: net.Peer, bytes: List<u8> }

// Each datagram gets a task, so that many can share one sync of the disk. This returns when it's
// canceled, or if the socket fails.
pub fn serve(socket: net.Socket, keys: config.Tokens) {
  tasks.workers<Arrival>(
    limits: tasks.request_limits,
    () => next_arrival(socket),
    arrival => {
      claim before Udp.reply(_, peer, reply) {
        peer == arrival.sender
          and any respond(asked, _) returned text { asked == arrival.bytes and reply == "{text}\n" }
      }

      // Two servers that answered each other's refusals would never stop.
      if not datagram.has_verb(arrival.bytes) { return }

      // If the reply is lost, the bench sends its record again.
      _ = Udp.reply(socket, arrival.sender, "{respond(arrival.bytes, keys)}\n")
    },
  )
}

fn next_arrival(socket: net.Socket) -> tasks.Next<Arrival> {
  var bytes = List<u8>()
  match Udp.receive(socket, edit bytes, datagram.max_size) {
    :ok(_, sender) => :ok(Arrival { sender, bytes })
    :refused | :timed_out => :not_yet
    :closed | :canceled | :malformed => :done
  }
}

// A sender's address can be forged, so every reply is about as short as its request.
fn respond(bytes: [u8], keys: config.Tokens) -> Text {
  // **Apart.** Nothing is saved but the record that was sent, under the bench that owns its key.
  claim before State.add(_, key, record) {
    any datagram.parse(given) returned some(sent) {
      given == bytes
        and record == sent.record
        and key.1 == sent.session
        and key.2 == sent.number
        and any auth.verify_token_text(token, known) returned some(owner) {
          token == sent.key and identical(known, keys) and key.0 == owner.subject
        }
    }
  }

  // A record is acknowledged just if the store says that it's on disk.
  claim result.starts_with("OK")
    == (saved_state.Database<State>.change<Intake>(_, _) returned :saved)
  claim if result.starts_with("OK") {
    any State.add(_, key, _) returned :saved { result == "OK {key.1} {key.2}" }
  }

  // A bench is told the reason that the store gave, and not the other one. The store gives it only
  // once the change is on disk, so an overlap's refusal outlasts a crash.
  claim result.starts_with("ERR conflict")
    == (saved_state.Database<State>.change<Intake>(_, _) returned :conflict)
  claim result.starts_with("ERR overlap")
    == (saved_state.Database<State>.change<Intake>(_, _) returned :overlap)

  sent = datagram.parse(bytes) else return "ERR syntax"
  label = "{sent.session} {sent.number}"
  owner = auth.verify_token_text(sent.key, keys) else return "ERR key {label}"
  bench = Name.of(owner.subject) else panic("main has checked the benches' names")
  key = (bench, sent.session, sent.number)
  intake = database.change(rules.no_caller(), (state, _) => state.add(key, sent.record)) catch e {
    Log.line("can't save a record: {e}")
    return "ERR retry {label}"
  }

  match intake {
    :saved => "OK {label}"
    :conflict => "ERR conflict {label}"
    :overlap => "ERR overlap {label}"
  }
}
