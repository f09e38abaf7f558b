// The work that's left on a site, and the trips that a plan does it with. Amounts are whole
// compacted cubic metres, at both ends of a trip.
import ./book { Book }
import ./calibration { Calibration }
import ./ids { are_distinct }
import ./layout { Area }
import ./progress
import ./soil { Factors, nearest, whole }

pub data Source { area: Area, factors: Factors, available: u32 }
pub data Need { area: Area, wanted: u32 }

// `source` and `need` are positions in their lists.
pub data Haul { source: Size, need: Size, amount: u32 }

// `supplier` is a position in the market's list.
pub data Order { supplier: Size, amount: u32 }

pub fn Need.takes_from(self, area: Area) -> Bool { layout.trip_refusal(area, @area) is none }

pub spec fn would_take(to: Area, from: Area) -> Bool {
  to.purpose is :fill(forbids, _) and from.soil() is some(soil) and not forbids.has(soil.soil_type)
}

// What remains in an area, in hundredths of its own measure.
spec fn left_in(book: Book, calibration: Calibration) -> Int {
  now = progress.exact_volume(book, calibration)
  match book.area.purpose {
    :excavation(_, design) | :fill(_, design) => design.units - now
    :stockpile(_) => now
    :supplier(_, _) | :tip(_, _) => 0
  }
}

// What an area still has to give or to take, in whole compacted cubic metres.
pub spec fn to_move(book: Book, calibration: Calibration) -> Int {
  left = left_in(book, calibration)
  if left <= 0 { return 0 }
  soil = book.area.soil() else return nearest(left, 100)
  factors = calibration.exact_factors(soil.material_id)
  loose = if book.area.purpose is :excavation(_, _) {
    factors.exact_loose_from_bank(left)
  } else {
    left
  }

  nearest(factors.exact_compacted_from_loose(loose), 100)
}

spec fn is_source(source: Source, book: Book, calibration: Calibration) -> Bool {
  identical(source.area, book.area)
    and book.area.soil() is some(soil)
    and source.factors == calibration.exact_factors(soil.material_id)
    and source.available == to_move(book, calibration)
}

spec fn is_need(need: Need, book: Book, calibration: Calibration) -> Bool {
  identical(need.area, book.area)
    and book.area.purpose is :fill(_, _)
    and need.wanted == to_move(book, calibration)
}

// Each source and need is a different one of the books, and each book that has work left is one.
pub spec fn is_all_that_is_left(
  sources: [Source],
  needs: [Need],
  books: [Book],
  calibration: Calibration,
) -> Bool {
  are_distinct(sources, source => source.area.id)
    and are_distinct(needs, need => need.area.id)
    and (every source in sources {
      any book in books { is_source(source, book, calibration) }
    })
    and (every need in needs {
      any book in books { is_need(need, book, calibration) }
    })
    and every book in books {
      left_in(book, calibration) <= 0
        or (any source in sources { is_source(source, book, calibration) })
        or (any need in needs { is_need(need, book, calibration) })
    }
}

// An area that's past its design, or a pile that's overdrawn, has nothing left to give or take.
pub fn find(books: [Book], calibration: Calibration) -> (List<Source>, List<Need>) {
  proved require are_distinct(books, book => book.area.id)

  claim is_all_that_is_left(result.0, result.1, books, calibration)

  var sources = List<Source>(), needs = List<Need>()
  for at, book in books {
    // The claim above holds for the books so far.
    invariant are_distinct(sources, source => source.area.id)
      and are_distinct(needs, need => need.area.id)
    invariant every source in sources {
      any done in books[..at] { is_source(source, done, calibration) }
    }

    invariant every need in needs {
      any done in books[..at] { is_need(need, done, calibration) }
    }

    invariant every done in books[..at] {
      left_in(done, calibration) <= 0
        or (any source in sources { is_source(source, done, calibration) })
        or (any need in needs { is_need(need, done, calibration) })
    }

    area = book.area
    left = progress.remaining(area, progress.volume_now(book, calibration)) else continue
    if left <= 0 { continue }

    if area.soil() is some(soil) {
      factors = calibration.factors(soil.material_id)
      loose = if area.purpose is :excavation(_, _) { factors.loose_from_bank(left) } else { left }
      sources.push(Source {
        area,
        factors,
        available: u32(whole(factors.compacted_from_loose(loose))),
      })
    } else {
      needs.push(Need { area, wanted: u32(whole(left)) })
    }
  }

  (sources, needs)
}
