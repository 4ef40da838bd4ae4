// How the tests read the lines of an answer.

// A value and its error as they're printed, in ten-thousandths.
pub data Printed { units: Int, error_units: Int }

pub fn Printed.value(self) -> F64 { F64(@units) / 10_000.0 }

pub fn Printed.error(self) -> F64 { F64(@error_units) / 10_000.0 }

// Reads the one line with this label, such as "s1 0.6000 +- 0.0049". This is none if the line says
// that the value is unknown.
pub fn printed(answer: [Text], label: Str) -> Printed? {
  [rest] =
    answer.filter_map(line => line.strip_prefix("{label} ")) else panic("one line has the label")
  match (label.starts_with("drift "), rest.words().list()) {
    (_, ["unknown"]) => none
    (false, [value, "+-", error]) | (true, [value, "+-", error, "at", _]) => Printed {
      units: units_of(value),
      error_units: units_of(error),
    }
    else => panic("it has a value and an error")
  }
}

// The same for a value that has to be known.
pub fn measure(answer: [Text], label: Str) -> Printed {
  printed(answer, label) else panic("it's known")
}

pub fn units_of(number: Str) -> Int {
  expect number.cut('.').1?.size == 4 and number != "-0.0000"
  number.replace(".", "").to_int() else panic("it's a number")
}

pub fn warnings_in(answer: [Text]) -> List<Text> {
  answer.filter_map(line => copy (try line.strip_prefix("warning ")))
}
