// Handles one student's connection. Students only read, and see only what's on disk.
import cores
import error
import net
import server/listener
import server/saved_state
import server/store
import ./preps
import ./records { Name, Prep, parse_prep }
import ./report
import ./state { State, database }
import ./target { Target }
import ./timeline { Row }

const max_line_size = 512

pub const options: listener.Options = listener.Options { idle_timeout: 30m, shutdown_timeout: 4s }

// A session or a preparation that's left out is the latest.
type Request =
  | benches
  | sessions(bench: Name)
  | state(bench: Name, session: Name?, prep: Prep?, goal: Target?)
  | matrix(bench: Name, session: Name?, prep: Prep?)
  | preps(bench: Name, session: Name?, goal: Target?)

type Refusal = no_data | retry

fn parse(line: [u8]) -> Request? {
  words = (try line.utf8()).words().list()
  match words {
    ["BENCHES"] => :benches
    ["SESSIONS", bench] => :sessions(try Name.of(bench))
    [verb, place, ..] => {
      parts = place.split('/').list()
      bench = try Name.of(try parts.first())
      session: Name? = if parts.get(1) is some(name) { try Name.of(name) } else { none }
      goal: Target? = if words.size > 2 { try target.parse(words[2..]) } else { none }
      prep: Prep? = if parts.get(2) is some(number) { try parse_prep(number) } else { none }
      match (verb, parts.size) {
        ("STATE", 1..=3) => :state(bench, session, prep, goal)
        ("MATRIX", 1..=3) if goal is none => :matrix(bench, session, prep)
        ("PREPS", 1 | 2) => :preps(bench, session, goal)
        else => none
      }
    }
    else => none
  }
}

pub fn handle_connection(edit connection: listener.Connection, benches: [Text]) {
  // What a student is sent is a refusal, or else the answer to the line that was just read.
  claim before listener.Connection.send(_, sent) {
    sent.starts_with("ERR ")
      or (last respond(request, _) returned lines
        and sent == reply_text(lines).bytes
        and last parse(line) returned parsed
        and identical(parsed, some(request))
        and last listener.Connection.read_line returned got
        and got == line)
  }

  loop {
    connection.mark_idle()  // A shutdown doesn't wait for a connection that is between requests.
    line = connection.read_line(max_line_size)

    // A bad line closes the connection, since the client may be speaking some other protocol.
    request = parse(line) else return connection.send("ERR syntax\n")
    lines = respond(request, benches) catch e {
      if e is error.Error(failure) { Log.line("can't read the records: {failure}") }
      connection.send(if e is Refusal(:no_data) { "ERR no-data\n" } else { "ERR retry\n" })
      continue
    }

    connection.send(reply_text(lines))
  }
}

fn reply_text(lines: [Text]) -> Text { "{(lines + ["END"]).join("\n")}\n" }

fn respond(request: Request, benches: [Text]) -> List<Text> {
  // **Apart.** A report is made from all of the saved records of the session that it names, at the
  // bench that was asked for, and from no others. Its lines are true to those records.
  claim if succeeds and request is :state(bench, asked, asked_prep, goal) {
    any State.rows(saved, _, session) returned rows {
      saved.has_just(bench, session, rows)
        and (asked is none or asked == session)
        and result.size > 0
        and any report.lines(given, prep, _) returned lines {
          given == rows
            and is_chosen(prep, asked_prep, rows)
            and result[0] == title(bench, session, prep, rows)
            and result[1..] == lines
            and report.is_true_to(lines, timeline.by_the_rules(rows), prep, goal)
        }
    }
  }

  // So is a density matrix, whose preparation is chosen in the same way.
  claim if succeeds and request is :matrix(bench, asked, asked_prep) {
    any State.rows(saved, _, session) returned rows {
      saved.has_just(bench, session, rows)
        and (asked is none or asked == session)
        and result.size > 0
        and any report.matrix(given, prep) returned lines {
          given == rows
            and is_chosen(prep, asked_prep, rows)
            and result[0] == title(bench, session, prep, rows)
            and result[1..] == lines
            and report.is_matrix_true_to(lines, timeline.by_the_rules(rows), prep)
        }
    }
  }

  // So is a list of preparations.
  claim if succeeds and request is :preps(bench, asked, _) {
    any State.rows(saved, _, session) returned rows {
      saved.has_just(bench, session, rows)
        and (asked is none or asked == session)
        and any report.progress(given, _) returned lines { given == rows and result == lines }
    }
  }

  // Those are the records that are on disk.
  claim before State.rows(saved, _, _) {
    any saved_state.Database<State>.state(_) returned synced { identical(saved, synced) }
  }

  match request {
    :benches => benches.sorted().map(name => "bench {name}")
    :sessions(bench) => {
      names = store.read_state(database.state(), state => state.latest_sessions(bench))
      names.map(name => "session {name}")
    }
    :state(bench, asked, asked_prep, goal) => {
      (session, rows) = read_session(bench, asked)
      prep = choose_prep(rows, asked_prep)

      // This runs on another thread, so that the benches don't wait for it.
      results = cores.compute(() => report.lines(rows, prep, goal)) else fail Refusal.retry
      [title(bench, session, prep, rows)] + results
    }
    :matrix(bench, asked, asked_prep) => {
      (session, rows) = read_session(bench, asked)
      prep = choose_prep(rows, asked_prep)
      results = cores.compute(() => report.matrix(rows, prep)) else fail Refusal.retry
      [title(bench, session, prep, rows)] + results
    }
    :preps(bench, asked, goal) => {
      (_, rows) = read_session(bench, asked)
      cores.compute(() => report.progress(rows, goal)) else fail Refusal.retry
    }
  }
}

fn read_session(bench: Name, asked: Name?) -> (Name, List<Row>) {
  (session, rows) = store.read_state(database.state(), state => {
    name = asked else state.latest_sessions(bench).first() else fail Refusal.no_data
    (name, state.rows(bench, name))
  })

  if rows.is_empty() { fail Refusal.no_data }
  (session, rows)
}

fn choose_prep(rows: [Row], asked: Prep?) -> Prep {
  prep = asked else return preps.latest(rows)
  if not preps.named(rows).has(prep) { fail Refusal.no_data }
  prep
}

spec fn is_chosen(prep: Prep, asked: Prep?, rows: [Row]) -> Bool {
  if asked is none {
    preps.is_latest(rows, prep)
  } else {
    asked == prep and preps.is_named(rows, prep)
  }
}

fn title(bench: Name, session: Name, prep: Prep, rows: [Row]) -> Text {
  claim result
    == if any other: Prep { other != 1 and preps.is_named(rows, other) } {
      "session {bench}/{session}/{prep}"
    } else {
      "session {bench}/{session}"
    }

  has_others = preps.named(rows).any(named => named != 1)
  if has_others { "session {bench}/{session}/{prep}" } else { "session {bench}/{session}" }
}

pub fn send_goodbye(socket: net.Conn, reason: listener.EndReason) {
  match reason {
    :full => _ = Net.write(socket, "ERR retry\n")
    :too_long => _ = Net.write(socket, "ERR syntax\n")
    :draining | :idle | :stopped(_) | :closed | :aborted => {}
  }
}
