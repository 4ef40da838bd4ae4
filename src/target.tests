fn fidelity_to(text: Str, stokes: [F64; 3]) -> Text {
  target = parse(text.words().list()) else return "refused"
  target.fidelity(stokes).round_to(4).to_fixed(4)
}

test fidelity_to {
  "H", [1.0, 0.0, 0.0]             => "1.0000"
  "V", [1.0, 0.0, 0.0]             => "0.0000"
  "D", [1.0, 0.0, 0.0]             => "0.5000"
  "D", [0.0, 0.6, 0.0]             => "0.8000"
  "A", [0.0, 0.6, 0.0]             => "0.2000"
  "R", [0.6, 0.0, -0.8]            => "0.1000"
  "L", [0.6, 0.0, -0.8]            => "0.9000"
  "0.71 -0.71 0", [0.6, -0.8, 0.0] => "0.9950"
  "0.3 0 0.4", [0.3, 0.0, 0.4]     => "1.0000"
  "0 0 0", [0.0, 1.0, 0.0]         => "0.5000"
  "0 0 0", [0.0, 0.6, 0.0]         => "0.9000"
  "1 1 0", [1.0, 0.0, 0.0]         => "refused"
  "1e300 0 0", [1.0, 0.0, 0.0]     => "refused"
  "NaN 0 0", [1.0, 0.0, 0.0]       => "refused"
  "1 0", [1.0, 0.0, 0.0]           => "refused"
}

fn can_judge_without_s2(text: Str) -> Bool {
  target = parse(text.words().list()) else panic("it's a target")
  target.can_judge(Point.of([0.6, 0.0, 0.0], [true, false, true]))
}

test can_judge_without_s2 {
  "H"         => true
  "0.6 0 0.8" => true
  "A"         => false
  "0.6 0.8 0" => false
  "0.5 0 0"   => false
}
