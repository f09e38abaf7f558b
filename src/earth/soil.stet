// Soil has three volumes: *bank* as it lies in the ground, *loose* in a truck or a stockpile, and
// *compacted* once it has been rolled into a fill.
import json { Json }
import sql { Row }

pub type Volume = Decimal(2)  // cubic metres
pub type LoadVolume = Volume where 0 < it <= 1000
pub type Factor = Decimal(4)

// No real soil is outside these ranges. Broken rock doesn't pack back into the space that it came
// from, so its compaction is over 1.
pub const least_swell: Factor = 0.9
pub const most_swell: Factor = 2
pub const least_compaction: Factor = 0.6
pub const most_compaction: Factor = 1.5

// The loose volume of one bank cubic metre.
pub type Swell = Factor where least_swell <= it <= most_swell

// The compacted volume of one bank cubic metre.
pub type Compaction = Factor where least_compaction <= it <= most_compaction

// A material starts from its type's usual factors, unless the engineer has better ones.
pub table SoilType | swell: Swell | compaction: Compaction {
  topsoil          | 1.25         | 0.85
  peat             | 1.3          | 0.7
  clay             | 1.3          | 0.9
  silt             | 1.3          | 0.85
  sand             | 1.12         | 0.92
  gravel           | 1.15         | 0.95
  rock             | 1.55         | 1.3
  contaminated     | 1.25         | 0.9
}

pub SoilType is Json
pub SoilType is Row

pub data Factors is Json, Row { swell: Swell, compaction: Compaction }

pub fn Factors.bank_from_loose(self, loose: Volume) -> Volume { scaled(loose, 1, @swell) }

pub fn Factors.loose_from_bank(self, bank: Volume) -> Volume { scaled(bank, @swell, 1) }

pub fn Factors.compacted_from_loose(self, loose: Volume) -> Volume {
  scaled(loose, @compaction, @swell)
}

pub fn Factors.loose_from_compacted(self, compacted: Volume) -> Volume {
  scaled(compacted, @swell, @compaction)
}

fn scaled(volume: Volume, times: Factor, over: Factor) -> Volume {
  volume.mul_div_decimal(times, over, :half_even)
    else panic("a site's volumes are far too small to overflow")
}

test "clay swells when it's dug, and shrinks when it's rolled" {
  clay = Factors { swell: 1.3, compaction: 0.9 }
  expect clay.loose_from_bank(1000) == 1300 and clay.bank_from_loose(1300) == 1000
  expect clay.compacted_from_loose(1300) == 900 and clay.loose_from_compacted(900) == 1300
  expect clay.bank_from_loose(10) == 7.69
}
