// How a site will end: the hauls that are left, and the soil to dispose of or to buy. It's an
// estimate, so volumes are whole cubic metres.
import json { Json }
import ./book { Book }
import ./calibration { Calibration }
import ./hauls { Need, Source }
import ./layout { Soil }
import ./progress
import ./soil { Factors, Volume }

// A site has both if its spare soil is forbidden in the fills that are short.
pub type Outcome = balanced | surplus | shortfall | surplus_and_shortfall

pub data SuggestedHaul {
  from_area_id: Int,
  to_area_id: Int,
  material_id: Int,
  loose_m3: Int,
  compacted_m3: Int,
  distance_m: Int,
}

pub data Disposal { area_id: Int, material_id: Int, loose_m3: Int }

// Any one of the choices would finish the fill.
pub data Purchase { area_id: Int, compacted_m3: Int, choices: List<Choice> }
pub data Choice { material_id: Int, loose_m3: Int }

pub data Forecast is Json {
  outcome: Outcome,
  surplus_loose_m3: Int,
  shortfall_compacted_m3: Int,
  hauls: List<SuggestedHaul>,
  to_dispose: List<Disposal>,
  to_buy: List<Purchase>,
}

// `soils` is all of the site's materials.
pub fn forecast(books: [Book], soils: [Soil], calibration: Calibration) -> Forecast {
  (sources, needs) = work_left(books, calibration)
  plan = hauls.plan(sources, needs)

  var to_dispose = List<Disposal>(), to_buy = List<Purchase>()
  for i, source in sources {
    if plan.spare[i] == 0 { continue }
    loose_m3 = in_trucks(plan.spare[i], source.factors)
    to_dispose.push(Disposal {
      area_id: source.area.id,
      material_id: material_of(source),
      loose_m3,
    })
  }

  for j, need in needs {
    if plan.lacking[j] == 0 { continue }
    :fill(forbids, _) = need.area.purpose else panic("only a fill needs soil")
    choices = choices_for(plan.lacking[j], forbids, soils, calibration)
    to_buy.push(Purchase { area_id: need.area.id, compacted_m3: plan.lacking[j], choices })
  }

  Forecast {
    outcome: outcome(not to_dispose.is_empty(), not to_buy.is_empty()),
    surplus_loose_m3: to_dispose.sum(disposal => disposal.loose_m3),
    shortfall_compacted_m3: to_buy.sum(purchase => purchase.compacted_m3),
    hauls: plan.hauls.map(haul => suggestion(sources[haul.source], needs[haul.need], haul.amount)),
    to_dispose,
    to_buy,
  }
}

table outcome(has_spare: Bool, is_short: Bool) -> Outcome {
  false | false => :balanced
  true  | false => :surplus
  false | true  => :shortfall
  true  | true  => :surplus_and_shortfall
}

// An area that's past its design, or a pile that's overdrawn, has nothing left to give or take.
fn work_left(books: [Book], calibration: Calibration) -> (List<Source>, List<Need>) {
  var sources = List<Source>(), needs = List<Need>()
  for book in books {
    area = book.area
    left = progress.remaining(area, progress.volume_now(book, calibration)) else continue
    if left <= 0 { continue }

    if area.soil() is some(soil) {
      factors = calibration.factors(soil.material_id)
      loose = if area.purpose is :excavation(_, _) { factors.loose_from_bank(left) } else { left }
      sources.push(Source {
        area,
        factors,
        available: u32(whole(factors.compacted_from_loose(loose))),
      })
    } else {
      needs.push(Need { area, wanted: u32(whole(left)) })
    }
  }

  (sources, needs)
}

fn choices_for(
  compacted: Int,
  forbids: [soil.SoilType],
  soils: [Soil],
  calibration: Calibration,
) -> List<Choice> {
  claim every choice in result {
    soils.any(soil => soil.material_id == choice.material_id and not forbids.has(soil.soil_type))
  }

  claim result.size == soils.count(soil => not forbids.has(soil.soil_type))

  soils.filter(soil => not forbids.has(soil.soil_type)).map(soil => Choice {
    material_id: soil.material_id,
    loose_m3: in_trucks(compacted, calibration.factors(soil.material_id)),
  })
}

fn suggestion(source: Source, need: Need, compacted: Int) -> SuggestedHaul {
  SuggestedHaul {
    from_area_id: source.area.id,
    to_area_id: need.area.id,
    material_id: material_of(source),
    loose_m3: in_trucks(compacted, source.factors),
    compacted_m3: compacted,
    distance_m: hauls.distance(source.area, need.area).round().to_int()
      else panic("coordinates are bounded"),
  }
}

fn material_of(source: Source) -> Int {
  source.area.soil()?.material_id else panic("a source has soil")
}

fn in_trucks(compacted: Int, factors: Factors) -> Int {
  whole(factors.loose_from_compacted(Volume(compacted)))
}

fn whole(volume: Volume) -> Int { volume.to_int(:half_even) }
