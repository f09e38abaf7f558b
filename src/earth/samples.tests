// Soils, areas and records for the tests in this folder.
import ./book { Book, Survey }
import ./ledger { Ledger, Load }
import ./layout { Area, AreaVolume, Coordinate, Offer, Soil }
import ./prices { Price }
import ./soil { Factors, LoadVolume, SoilType }
import ./work { Need, Source }

pub const clay = Soil { material_id: 1, soil_type: :clay }
pub const sand = Soil { material_id: 2, soil_type: :sand }

pub fn estimates() -> Map<Int, Factors> {
  Map.of_pairs([
    (clay.material_id, Factors { swell: 1.3, compaction: 0.9 }),
    (sand.material_id, Factors { swell: 1.2, compaction: 1 }),
  ])
}

pub fn cut(id: Int, soil: Soil, design: AreaVolume = 1000, x: Coordinate = 0) -> Area {
  Area { id, x, y: 0, purpose: :excavation(soil, design) }
}

pub fn pile(id: Int, soil: Soil, x: Coordinate = 0) -> Area {
  Area { id, x, y: 0, purpose: :stockpile(soil) }
}

pub fn fill(
  id: Int,
  forbids: List<SoilType> = [],
  design: AreaVolume = 1000,
  x: Coordinate = 0,
) -> Area {
  Area { id, x, y: 0, purpose: :fill(forbids, design) }
}

pub fn supplier(
  id: Int,
  soil: Soil,
  price: Price? = none,
  stock: AreaVolume? = none,
  x: Coordinate = 0,
) -> Area {
  Area { id, x, y: 0, purpose: :supplier(soil, Offer { price, stock }) }
}

pub fn tip(
  id: Int,
  forbids: List<SoilType> = [],
  fees: [(SoilType, Price)] = [],
  x: Coordinate = 0,
) -> Area {
  Area { id, x, y: 0, purpose: :tip(forbids, Map.of_pairs(fees)) }
}

pub fn source(id: Int, soil: Soil, available: u32, x: Coordinate = 0) -> Source {
  Source { area: cut(id, soil, x: x), factors: estimates()[soil.material_id], available }
}

pub fn need(id: Int, wanted: u32, forbids: List<SoilType> = [], x: Coordinate = 0) -> Need {
  Need { area: fill(id, forbids, x: x), wanted }
}

pub fn hour(n: Int) -> Moment { Moment.epoch() + 1h * n }

// Each survey is an hour, which is also its id, and a volume.
pub fn book_of(area: Area, surveys: [(Int, AreaVolume)] = []) -> Book {
  var book = Book(area)
  for (at, volume) in surveys {
    book.add_survey(Survey { id: at, flown_at: hour(at), volume })
  }

  book
}

pub fn load(from: Int, to: Int, loose: LoadVolume, at: Int) -> Load {
  Load {
    from_area_id: from,
    to_area_id: to,
    loose_m3: loose,
    left_at: hour(at),
    arrived_at: hour(at),
  }
}

// The books with these loads entered in them.
pub fn after_loads(books: [Book], loads: [Load]) -> List<Book> {
  var ledger = Ledger(books)
  for each_load in loads { ledger.record(each_load) }
  ledger.books.values()
}
