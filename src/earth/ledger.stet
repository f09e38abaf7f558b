// A site's books and totals. It's built afresh from the stored surveys and loads for each report,
// so a late or a voided entry needs no correction anywhere.
import sql { Row }
import ./book { Book }
import ./soil { LoadVolume }
import ./totals { Totals }

pub data Load is Row {
  from_area_id: Int,
  to_area_id: Int,
  loose_m3: LoadVolume,
  left_at: Moment,
  arrived_at: Moment,
}

// The books are by area id.
pub type Ledger { pub readonly books: Map<Int, Book>, pub readonly totals: Totals }

pub fn Ledger.new(books: [Book]) -> Ledger {
  Ledger { books: Map.of(books, book => (book.area.id, book)), totals: Totals() }
}

pub fn Ledger.record(edit self, load: Load) {
  require load.from_area_id != load.to_area_id

  // The load is entered at its source by when it left, at its destination by when it arrived, in
  // the totals, and nowhere else.
  spec before = old @books
  spec from = load.from_area_id
  spec to = load.to_area_id
  claim before.has(from) and before.has(to) and @books.has(from) and @books.has(to)
  claim book.gained_departure(before[from], @books[from], load.left_at, load.loose_m3)
  claim before[from].area.soil() is some(soil)
    and book.gained_arrival(
      before[to],
      @books[to],
      load.arrived_at,
      soil.material_id,
      load.loose_m3,
    )
  claim every id: Int {
    id == from or id == to or identical(@books.get(id), before.get(id))
  }

  claim @totals == (old @totals).after_trip(before[from].area, before[to].area, load.loose_m3)

  source = @books[load.from_area_id].area
  carried = source.soil() else panic("a load from a fill or a tip is refused")
  @totals = @totals.after_trip(source, @books[load.to_area_id].area, load.loose_m3)
  @books[load.from_area_id].depart(load.left_at, load.loose_m3)
  @books[load.to_area_id].arrive(load.arrived_at, carried.material_id, load.loose_m3)
}
