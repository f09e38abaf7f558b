import ./calibration { Fitted }
import ./layout { AreaVolume }
import ./ledger { Load }
import ./samples {
  after_loads, book_of, clay, cut, estimates, fill, hour, load, pile, sand, supplier, tip,
}
import ./soil { Factors, LoadVolume }

// Each area's volume now and what remains, with the factors held at their estimates.
fn standing(books: [Book], loads: [Load]) -> List<(Volume, Volume?)> {
  unfitted = calibration.calibrate([], estimates())
  after_loads(books, loads).map(book => {
    now = volume_now(book, unfitted)
    (now, remaining(book.area, now))
  })
}

test "before any survey, progress comes from the loads, each by its own material's factors" {
  books = [book_of(cut(1, clay)), book_of(supplier(2, sand)), book_of(fill(3)), book_of(tip(4))]
  loads = [load(1, 3, 130, at: 1), load(2, 3, 120, at: 1), load(1, 4, 13, at: 1)]
  expect standing(books, loads) == [(110, some(890)), (120, none), (190, some(810)), (13, none)]
}

test "the latest survey overrules the loads before it" {
  books = [book_of(cut(1, clay), [(2, 50), (5, 400)]), book_of(pile(2, clay), [(5, 500)])]
  loads = [load(1, 2, 999, at: 3), load(1, 2, 130, at: 6)]
  expect standing(books, loads) == [(500, some(500)), (630, some(630))]
}

test "an overdrawn pile and an overfilled fill show as negative" {
  books = [book_of(pile(1, clay)), book_of(fill(2, design: 50))]
  expect standing(books, [load(1, 2, 130, at: 1)]) == [(-130, some(-130)), (90, some(-40))]
}

// ## Against the loads themselves
type Index = Int where 0 <= it <= 5
type Hour = Int where 0 <= it <= 3
data Trip { from: Index, to: Index, loose: LoadVolume, left: Hour, hours_on_road: Hour }

// `flights` has what was measured in each area at each hour, if anything.
test "each area stands where its latest survey and the later loads put it" (
  factors: [Factors; 2],
  designs: [AreaVolume; 2],
  flights: [[AreaVolume?; 4]; 3],
  trips: List<Trip>,
) {
  areas = [
    cut(0, clay, designs[0]),
    pile(1, clay),
    fill(2, design: designs[1]),
    supplier(3, clay),
    supplier(4, sand),
    tip(5),
  ]
  var surveys = List.filled(6, List<(Int, AreaVolume)>())
  for id, measured in flights {
    for at, volume in measured {
      if volume is some(found) { surveys[id].push((at, found)) }
    }
  }

  made = trips.filter(trip => layout.trip_refusal(areas[trip.from], areas[trip.to]) is none)
  loads = made.map(trip => {
    leaving = load(trip.from, trip.to, trip.loose, trip.left)
    Load { ..leaving, arrived_at: hour(trip.left + trip.hours_on_road) }
  })

  books = after_loads(areas.map(area => book_of(area, surveys[area.id])), loads)
  known = calibration.calibrate([], Map.of_pairs([(1, factors[0]), (2, factors[1])]))
  for id in 0..6 {
    (surveyed_at, surveyed) = surveys[id].last() else (-1, 0)
    var model = F64(surveyed)
    for trip in made {
      Factors { swell, compaction } = factors[if trip.from == 4 { 1 } else { 0 }]
      (loose, bank) = (F64(trip.loose), F64(trip.loose) / F64(swell))
      if trip.from == id and trip.left > surveyed_at {
        model += match id {
          0 => bank
          1 => -loose
          else => loose
        }
      }

      if trip.to == id and trip.left + trip.hours_on_road > surveyed_at {
        model += if id == 2 { bank * F64(compaction) } else { loose }
      }
    }

    // Each of the two materials is rounded to the nearest hundredth.
    now = volume_now(books[id], known)
    expect (F64(now) - model).abs() < 0.0101
    expect remaining(areas[id], now) == match id {
      0 => some(designs[0] - now)
      1 => some(now)
      2 => some(designs[1] - now)
      else => none
    }
  }
}
