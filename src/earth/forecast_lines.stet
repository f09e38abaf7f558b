// Turns a plan into the forecast's lines, with no prices.
part of forecast

fn lines_of(
  plan: Plan,
  sources: [Source],
  needs: [Need],
  soils: [Soil],
  calibration: Calibration,
) -> Forecast {
  proved require every haul in plan.hauls { haul.source < sources.size and haul.need < needs.size }
  proved require plan.spare.size == sources.size and every amount in plan.spare { amount >= 0 }
  proved require plan.lacking.size == needs.size and every amount in plan.lacking { amount >= 0 }
  proved require are_distinct(sources, source => source.area.id)
    and are_distinct(needs, need => need.area.id)

  claim is_unpriced(result) and follows(result, plan, sources, needs, soils, calibration)
  claim are_distinct(result.to_buy, purchase => purchase.area_id)

  to_dispose = disposals(sources, plan.spare)
  to_buy = purchases(needs, plan.lacking, soils, calibration)
  Forecast {
    outcome: outcome(not to_dispose.is_empty(), not to_buy.is_empty()),
    surplus_loose_m3: to_dispose.sum(disposal => disposal.loose_m3),
    shortfall_compacted_m3: to_buy.sum(purchase => purchase.compacted_m3),
    hauls: suggestions(plan.hauls, sources, needs),
    to_dispose,
    to_buy,
  }
}

table outcome(has_spare: Bool, is_short: Bool) -> Outcome {
  false | false => :balanced
  true  | false => :surplus
  false | true  => :shortfall
  true  | true  => :surplus_and_shortfall
}

fn suggestions(planned: [Haul], sources: [Source], needs: [Need]) -> List<SuggestedHaul> {
  proved require every haul in planned { haul.source < sources.size and haul.need < needs.size }
  proved require are_distinct(sources, source => source.area.id)
    and are_distinct(needs, need => need.area.id)

  claim result.size == planned.size and every k, haul in planned {
    describes(result[k], sources[haul.source], needs[haul.need], haul.amount)
  }

  claim every i in 0..sources.size {
    hauled_from(result, sources[i].area.id) == hauls.taken_from(planned, i)
  }

  claim every j in 0..needs.size {
    hauled_to(result, needs[j].area.id) == hauls.brought_to(planned, j)
  }

  planned.map(haul => suggestion(sources[haul.source], needs[haul.need], haul.amount))
}

fn suggestion(source: Source, need: Need, compacted: Int) -> SuggestedHaul {
  claim describes(result, source, need, compacted)

  SuggestedHaul {
    from_area_id: source.area.id,
    to_area_id: need.area.id,
    material_id: material_of(source),
    loose_m3: in_trucks(compacted, source.factors),
    compacted_m3: compacted,
    distance_m: layout.whole_distance(source.area, need.area),
  }
}

fn disposals(sources: [Source], spare: [Int]) -> List<Disposal> {
  proved require spare.size == sources.size and every amount in spare { amount >= 0 }
  proved require are_distinct(sources, source => source.area.id)

  claim every disposal in result {
    disposal.loose_m3 > 0 and any i in 0..sources.size {
      spare[i] > 0 and gives(sources[i].area, disposal.area_id, disposal.material_id)
    }
  }

  claim every disposal in result { disposal.destination is :unpriced }
  claim every i in 0..sources.size {
    disposed_from(result, sources[i].area.id) == as_loose(spare[i], sources[i].factors)
  }

  var to_dispose = List<Disposal>()
  for at, source in sources {
    // The sources so far have their spare soil listed, and the others have nothing yet.
    invariant every i in 0..sources.size {
      disposed_from(to_dispose, sources[i].area.id)
        == if i < at { as_loose(spare[i], sources[i].factors) } else { 0 }
    }

    if spare[at] == 0 { continue }
    to_dispose.push(Disposal {
      area_id: source.area.id,
      material_id: material_of(source),
      loose_m3: in_trucks(spare[at], source.factors),
    })
  }

  to_dispose
}

fn purchases(
  needs: [Need],
  lacking: [Int],
  soils: [Soil],
  calibration: Calibration,
) -> List<Purchase> {
  proved require lacking.size == needs.size and every amount in lacking { amount >= 0 }
  proved require are_distinct(needs, need => need.area.id)

  claim every purchase in result {
    purchase.compacted_m3 > 0 and any j in 0..needs.size {
      purchase.compacted_m3 == lacking[j] and is_for(purchase, needs[j].area, soils, calibration)
    }
  }

  claim every purchase in result { purchase.orders is none and purchase.unsourced_m3 is none }
  claim are_distinct(result, purchase => purchase.area_id)
  claim every j in 0..needs.size { bought_for(result, needs[j].area.id) == lacking[j] }

  var to_buy = List<Purchase>()
  for at, need in needs {
    // The fills so far have what they lack listed, and the others have nothing yet.
    invariant every j in 0..needs.size {
      bought_for(to_buy, needs[j].area.id) == if j < at { lacking[j] } else { 0 }
    }

    if lacking[at] == 0 { continue }
    :fill(forbids, _) = need.area.purpose else panic("only a fill needs soil")
    choices = choices_for(lacking[at], forbids, soils, calibration)
    to_buy.push(Purchase { area_id: need.area.id, compacted_m3: lacking[at], choices })
  }

  to_buy
}

fn choices_for(
  compacted: Int,
  forbids: [SoilType],
  soils: [Soil],
  calibration: Calibration,
) -> List<Choice> {
  claim every choice in result {
    soils.any(soil => soil.material_id == choice.material_id and not forbids.has(soil.soil_type))
  }

  claim result.size == soils.count(soil => not forbids.has(soil.soil_type))
  claim offers(result, compacted, forbids, soils, calibration)

  soils.filter(soil => not forbids.has(soil.soil_type)).map(soil => Choice {
    material_id: soil.material_id,
    loose_m3: in_trucks(compacted, calibration.factors(soil.material_id)),
  })
}

fn material_of(source: Source) -> Int {
  source.area.soil()?.material_id else panic("a source has soil")
}

fn in_trucks(compacted: Int, factors: Factors) -> Int {
  claim result == as_loose(compacted, factors)
  claim if compacted > 0 { result > 0 }

  whole(factors.loose_from_compacted(Volume(compacted)))
}
