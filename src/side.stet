// One side of a comparison between two sets of counts, which are earlier and later ones at a
// setting, or those at opposite settings.
import ./sample { Exposure, Net }

// `a` and `light` are corrected, and in units of A's clicks.
pub data Side { raw: Exposure, dark_share: F64, a: F64, light: F64 }

// `ratio` is B's efficiency over A's. This is none unless the counts show light.
pub fn Side.of(net: Net, ratio: F64) -> Side? {
  light = net.a.value + net.b.value / ratio
  if not net.light.stands_out() or light <= 0.0 { return none }
  Side { raw: net.raw, dark_share: net.dark_share, a: net.a.value, light }
}

// The variance of `a / light`. Each detector is given the larger of the clicks that it saw and
// those that it should have, so that a few stray clicks where almost none were due aren't taken for
// drift.
pub fn Side.variance(self, share: F64, ratio: F64) -> F64 {
  excess = @a - share * @light
  weigh(
    max(@raw.a, @raw.a - excess) + 1.0,
    max(@raw.b, @raw.b + excess * ratio) + 1.0,
    share,
    ratio,
  ) / @light.powi(2)
}

// How much variance A's and B's clicks give to `a - share * light`.
pub fn weigh(a: F64, b: F64, share: F64, ratio: F64) -> F64 {
  (1.0 - share).powi(2) * a + (share / ratio).powi(2) * b
}
