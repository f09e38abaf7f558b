// Soil has three volumes: *bank* as it lies in the ground, *loose* in a truck or a stockpile, and
// *compacted* once it has been rolled into a fill.
import json { Json }
import sql { Row }

pub type Volume = Decimal(2)  // cubic metres
pub type LoadVolume = Volume where 0 < it <= 1000
pub type Factor = Decimal(4)

// No real soil is outside these ranges. Broken rock doesn't pack back into the space that it came
// from, so its compaction is over 1.
pub const least_swell: Factor = 0.9
pub const most_swell: Factor = 2
pub const least_compaction: Factor = 0.6
pub const most_compaction: Factor = 1.5

// The loose volume of one bank cubic metre.
pub type Swell = Factor where least_swell <= it <= most_swell

// The compacted volume of one bank cubic metre.
pub type Compaction = Factor where least_compaction <= it <= most_compaction

// A material starts from its type's usual factors, unless the engineer has better ones.
pub table SoilType | swell: Swell | compaction: Compaction {
  topsoil          | 1.25         | 0.85
  peat             | 1.3          | 0.7
  clay             | 1.3          | 0.9
  silt             | 1.3          | 0.85
  sand             | 1.12         | 0.92
  gravel           | 1.15         | 0.95
  rock             | 1.55         | 1.3
  contaminated     | 1.25         | 0.9
}

pub SoilType is Json
pub SoilType is Row

pub data Factors is Json, Row { swell: Swell, compaction: Compaction }

// The whole number that's nearest to `top / bottom`, or the even one at a tie.
pub spec fn nearest(top: Int, bottom: Int) -> Int {
  claim if bottom > 0 { -bottom <= 2 * (result * bottom - top) <= bottom }

  if bottom <= 0 { return 0 }
  (below, over) = (top.floor_div(bottom), top.floor_mod(bottom))
  if 2 * over < bottom or (2 * over == bottom and below % 2 == 0) { below } else { below + 1 }
}

// What each conversion has to give. Volumes are in hundredths, and factors in ten-thousandths.
pub spec fn Factors.exact_loose_from_bank(self, bank: Int) -> Int {
  nearest(bank * @swell.units, 10_000)
}

pub spec fn Factors.exact_bank_from_loose(self, loose: Int) -> Int {
  nearest(loose * 10_000, @swell.units)
}

pub spec fn Factors.exact_compacted_from_loose(self, loose: Int) -> Int {
  nearest(loose * @compaction.units, @swell.units)
}

pub spec fn Factors.exact_loose_from_compacted(self, compacted: Int) -> Int {
  nearest(compacted * @swell.units, @compaction.units)
}

pub fn Factors.bank_from_loose(self, loose: Volume) -> Volume {
  claim result.units == @exact_bank_from_loose(loose.units)

  scaled(loose, 1, @swell)
}

pub fn Factors.loose_from_bank(self, bank: Volume) -> Volume {
  claim result.units == @exact_loose_from_bank(bank.units)

  scaled(bank, @swell, 1)
}

pub fn Factors.compacted_from_loose(self, loose: Volume) -> Volume {
  claim result.units == @exact_compacted_from_loose(loose.units)

  scaled(loose, @compaction, @swell)
}

pub fn Factors.loose_from_compacted(self, compacted: Volume) -> Volume {
  claim result.units == @exact_loose_from_compacted(compacted.units)

  scaled(compacted, @swell, @compaction)
}

fn scaled(volume: Volume, times: Factor, over: Factor) -> Volume {
  volume.mul_div_decimal(times, over, :half_even)
    else panic("a site's volumes are far too small to overflow")
}

// To the nearest cubic metre, or the even one at a tie.
pub fn whole(volume: Volume) -> Int {
  claim result == nearest(volume.units, 100)

  volume.to_int(:half_even)
}

// Converting a volume and converting it back neither loses nor invents soil, beyond rounding.
// It's only here to be proved.
pub fn conversions_undo_each_other(factors: Factors, volume: Volume) -> Bool {
  require -10_000_000_000 <= volume <= 10_000_000_000  // All of a site's loads are a tenth of this.

  claim result
  claim never panics

  by_truck = factors.bank_from_loose(factors.loose_from_bank(volume))
  by_fill = factors.loose_from_compacted(factors.compacted_from_loose(volume))
  (by_truck - volume).abs() <= 0.01 and (by_fill - volume).abs() <= 0.02
}

test "clay swells when it's dug, and shrinks when it's rolled" {
  clay = Factors { swell: 1.3, compaction: 0.9 }
  expect clay.loose_from_bank(1000) == 1300 and clay.bank_from_loose(1300) == 1000
  expect clay.compacted_from_loose(1300) == 900 and clay.loose_from_compacted(900) == 1300
  expect clay.bank_from_loose(10) == 7.69
}
