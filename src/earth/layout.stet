// The areas of a site, and the trips that a truck may make between them.
import ./prices { Fees, Price }
import ./soil { SoilType, Volume }

// Metres east or north on the site's grid. The range has room for UTM coordinates.
pub type Coordinate = Int where -10_000_000 <= it <= 10_000_000

// A volume that's designed or surveyed for one area.
pub type AreaVolume = Volume where 0 <= it <= 100_000_000

pub data Soil { material_id: Int, soil_type: SoilType }

// `stock` is all the loose volume that a supplier will sell the site, and none if there's no limit.
pub data Offer { price: Price? = none, stock: AreaVolume? = none }

pub type Purpose =
  | excavation(soil: Soil, design_bank: AreaVolume)
  | stockpile(soil: Soil)
  | fill(forbids: List<SoilType>, design_compacted: AreaVolume)
  | supplier(soil: Soil, offer: Offer)        // where bought soil comes from
  | tip(forbids: List<SoilType>, fees: Fees)  // where unwanted soil goes

pub data Area { id: Int, x: Coordinate, y: Coordinate, purpose: Purpose }

// The soil that a truck picks up here. It's none if soil never leaves this area.
pub fn Area.soil(self) -> Soil? {
  // Other claims rest on this.
  claim if @purpose is :excavation(soil, _) | :stockpile(soil) | :supplier(soil, _) {
    result == soil
  } else {
    result is none
  }

  match @purpose {
    :excavation(soil, _) | :stockpile(soil) | :supplier(soil, _) => soil
    :fill(_, _) | :tip(_, _) => none
  }
}

// In a straight line, in metres.
pub fn distance(from: Area, to: Area) -> F64 {
  F64((to.x - from.x).pow(2) + (to.y - from.y).pow(2)).sqrt()
}

// As the forecast shows it.
pub fn whole_distance(from: Area, to: Area) -> Size {
  distance(from, to).round().to_int() else panic("coordinates are bounded")
}

pub type Refusal = same_area | not_a_source | not_a_destination | forbidden_soil | mixed_stockpile

// Why a truck can't take soil from one area to another, or none if it can.
pub fn trip_refusal(from: Area, to: Area) -> Refusal? {
  // A fill or a tip takes a source's soil exactly when it doesn't forbid that type.
  claim if from.id != to.id
      and from.soil() is some(soil)
      and to.purpose is :fill(forbids, _) | :tip(forbids, _) {
    (result is none) == not forbids.has(soil.soil_type)
  }

  // A stockpile takes just its own material.
  claim if from.id != to.id and from.soil() is some(soil) and to.purpose is :stockpile(held) {
    (result is none) == (soil == held)
  }

  // Nothing goes into an excavation or a supplier, even its own material.
  claim if to.purpose is :excavation(_, _) | :supplier(_, _) { result is not none }

  // Soil leaves a stockpile as what it went in as, so a pile can't disguise a forbidden type.
  claim if result is none and to.soil() is some(leaving) { from.soil() == leaving }
  claim if result is none { from.soil() is not none and from.id != to.id }

  if from.id == to.id { return :same_area }
  soil = from.soil() else return :not_a_source
  match to.purpose {
    :excavation(_, _) | :supplier(_, _) => :not_a_destination
    :stockpile(held) => if held == soil { none } else { :mixed_stockpile }
    :fill(forbids, _) | :tip(forbids, _) => if forbids.has(soil.soil_type) {
      :forbidden_soil
    } else {
      none
    }
  }
}
