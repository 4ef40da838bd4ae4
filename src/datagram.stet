// Reads the datagrams that benches send. README.md describes them.
must not panic

import ./optics { Setting }
import ./records { BenchTime, Clicks, Count, CountingTime, Name, Number, Record, parse_prep }

pub const max_size = 512

pub data Datagram { key: Text, session: Name, number: Number, record: Record }

// Whether this is meant as a record, even if it's malformed.
pub fn has_verb(bytes: [u8]) -> Bool {
  ["MOVE ", "SET ", "COUNT ", "DARK "].any(verb => bytes.starts_with(verb))
}

// Whether even the shortest record could be sent with this key, and have it read back whole.
pub fn can_carry(key: [u8]) -> Bool {
  shortest = concat(["MOVE ", key, " s 1 0"])
  shortest.size <= max_size and parse(shortest) is some(sent) and sent.key.bytes == key
}

pub fn parse(bytes: [u8]) -> Datagram? {
  words = (try bytes.utf8()).words().list()
  [verb, key, session, number, ..] = words else return none
  Datagram {
    key,
    session: try Name.of(session),
    number: try Number.of(try number.parse_digits(10)),
    record: try parse_record(verb, words[4..]),
  }
}

fn parse_record(verb: Str, fields: [Str]) -> Record? {
  match (verb, fields) {
    ("MOVE", [at]) => :move(try parse_time(at))
    ("SET", [at, letter]) => :set(try parse_time(at), try Setting.from_letter(letter), 1)
    ("SET", [at, letter, prep]) =>
      :set(try parse_time(at), try Setting.from_letter(letter), try parse_prep(prep))
    ("COUNT", _) => :count(try parse_count(fields))
    ("DARK", _) => :dark(try parse_count(fields))
    else => none
  }
}

fn parse_time(word: Str) -> BenchTime? { BenchTime.of(try word.parse_digits(10)) }

fn parse_count(fields: [Str]) -> Count? {
  [start, duration, a, b] = fields else return none
  Count {
    start: try parse_time(start),
    duration: try CountingTime.of(try duration.parse_digits(10)),
    a: try Clicks.of(try a.parse_digits(10)),
    b: try Clicks.of(try b.parse_digits(10)),
  }
}
