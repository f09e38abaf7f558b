// The terms that the claims on a forecast use. None of this runs.
part of forecast

// What remains in an area, in hundredths of its own measure.
spec fn left_in(book: Book, calibration: Calibration) -> Int {
  now = progress.exact_volume(book, calibration)
  match book.area.purpose {
    :excavation(_, design) | :fill(_, design) => design.units - now
    :stockpile(_) => now
    :supplier(_, _) | :tip(_, _) => 0
  }
}

// What an area still has to give or to take, in whole compacted cubic metres.
spec fn to_move(book: Book, calibration: Calibration) -> Int {
  left = left_in(book, calibration)
  if left <= 0 { return 0 }
  soil = book.area.soil() else return nearest(left, 100)
  factors = calibration.exact_factors(soil.material_id)
  loose = if book.area.purpose is :excavation(_, _) {
    factors.exact_loose_from_bank(left)
  } else {
    left
  }

  nearest(factors.exact_compacted_from_loose(loose), 100)
}

spec fn as_loose(compacted: Int, factors: Factors) -> Int {
  nearest(factors.exact_loose_from_compacted(100 * compacted), 100)
}

spec fn hauled_from(suggested: [SuggestedHaul], area_id: Int) -> Int {
  suggested.sum(haul => if haul.from_area_id == area_id { haul.compacted_m3 } else { 0 })
}

spec fn hauled_to(suggested: [SuggestedHaul], area_id: Int) -> Int {
  suggested.sum(haul => if haul.to_area_id == area_id { haul.compacted_m3 } else { 0 })
}

spec fn disposed_from(to_dispose: [Disposal], area_id: Int) -> Int {
  to_dispose.sum(disposal => if disposal.area_id == area_id { disposal.loose_m3 } else { 0 })
}

spec fn bought_for(to_buy: [Purchase], area_id: Int) -> Int {
  to_buy.sum(purchase => if purchase.area_id == area_id { purchase.compacted_m3 } else { 0 })
}

spec fn gives(area: Area, area_id: Int, material_id: Int) -> Bool {
  area.id == area_id and area.soil() is some(soil) and soil.material_id == material_id
}

spec fn would_take(to: Area, from: Area) -> Bool {
  to.purpose is :fill(forbids, _) and from.soil() is some(soil) and not forbids.has(soil.soil_type)
}

// The choices are the materials that aren't forbidden, each with as much as would finish the fill.
spec fn offers(
  choices: [Choice],
  compacted: Int,
  forbids: [SoilType],
  soils: [Soil],
  calibration: Calibration,
) -> Bool {
  allowed = soils.filter(soil => not forbids.has(soil.soil_type))
  choices.size == allowed.size and every i in 0..allowed.size {
    choices[i].material_id == allowed[i].material_id
      and choices[i].loose_m3
        == as_loose(compacted, calibration.exact_factors(allowed[i].material_id))
  }
}

spec fn is_for(purchase: Purchase, area: Area, soils: [Soil], calibration: Calibration) -> Bool {
  area.id == purchase.area_id
    and area.purpose is :fill(forbids, _)
    and offers(purchase.choices, purchase.compacted_m3, forbids, soils, calibration)
}

// ## For the helpers' claims

spec fn is_source(source: Source, book: Book, calibration: Calibration) -> Bool {
  identical(source.area, book.area)
    and book.area.soil() is some(soil)
    and source.factors == calibration.exact_factors(soil.material_id)
    and source.available == to_move(book, calibration)
}

spec fn is_need(need: Need, book: Book, calibration: Calibration) -> Bool {
  identical(need.area, book.area)
    and book.area.purpose is :fill(_, _)
    and need.wanted == to_move(book, calibration)
}

spec fn are_distinct<T: Exact>(items: [T], id: fn(T) -> Int) -> Bool {
  every later in 0..items.size {
    every earlier in 0..later { id(items[earlier]) != id(items[later]) }
  }
}

spec fn describes(suggested: SuggestedHaul, source: Source, need: Need, compacted: Int) -> Bool {
  gives(source.area, suggested.from_area_id, suggested.material_id)
    and suggested.to_area_id == need.area.id
    and suggested.compacted_m3 == compacted
    and suggested.loose_m3 == as_loose(compacted, source.factors)
}
