import ./layout { AreaVolume }
import ./ledger { Load }
import ./samples {
  after_loads, book_of, clay, cut, estimates, fill, load, pile, sand, supplier, tip,
}
import ./progress

fn forecast_after(books: [Book], loads: [Load] = []) -> Forecast {
  now = after_loads(books, loads)
  forecast(now, [clay, sand], calibration.calibrate(now, estimates()))
}

test "a cut as large as its fill falls short, since clay packs smaller" {
  found = forecast_after([book_of(cut(1, clay, 1000)), book_of(fill(2, design: 1000, x: 250))])
  expect found.outcome == :shortfall and found.shortfall_compacted_m3 == 100
  expect found.hauls == [
    SuggestedHaul {
      from_area_id: 1,
      to_area_id: 2,
      material_id: 1,
      loose_m3: 1300,
      compacted_m3: 900,
      distance_m: 250,
    },
  ]
  expect found.to_buy[0].choices
    == [Choice { material_id: 1, loose_m3: 144 }, Choice { material_id: 2, loose_m3: 120 }]
}

test "moving soil to a pile or a fill doesn't change how the site will end" {
  books = [book_of(cut(1, clay, 2000)), book_of(pile(2, clay)), book_of(fill(3, design: 900))]
  loads = [load(1, 2, 650, at: 1), load(2, 3, 130, at: 2), load(1, 3, 260, at: 3)]
  found = forecast_after(books, loads[..each(0..=3)])
  expect found.outcome == :surplus and found.surplus_loose_m3 == 1300
}

test "dumping the surplus and buying the shortfall balances the site" {
  books = [
    book_of(cut(1, clay, 100)),
    book_of(fill(2, [:clay], 50)),
    book_of(supplier(3, sand)),
    book_of(tip(4)),
  ]
  found = forecast_after(books)
  expect found.outcome == :surplus_and_shortfall and found.hauls.is_empty()
  expect found.to_dispose == [Disposal { area_id: 1, material_id: 1, loose_m3: 130 }]
  expect found.to_buy == [
    Purchase { area_id: 2, compacted_m3: 50, choices: [Choice { material_id: 2, loose_m3: 60 }] },
  ]
  expect forecast_after(books, [load(1, 4, 130, at: 1), load(3, 2, 60, at: 1)]).outcome == :balanced
}

test "the first surveys warn of a surplus that the estimates hid" {
  loads = [load(1, 2, 1000, at: 1), load(1, 2, 300, at: 1)]
  (source, bank) = (cut(1, clay, 100_000), fill(2, design: 90_000))
  expect forecast_after([book_of(source), book_of(bank)], loads).outcome == :balanced

  // The first 1,000 m3 packed to 960, and not 900. So the factor is now 0.95.
  found = forecast_after([book_of(source, [(2, 1000)]), book_of(bank, [(2, 960)])], loads)

  // (99,000 * 0.95 - 89,040) * 1.3 / 0.95
  expect found.outcome == :surplus and found.surplus_loose_m3 == 6856
}

test "a balanced site stays balanced, though its daily surveys are by turns high and low" {
  loads = List.filled_by(20, day => load(1, 2, 650, at: day))
  var flights = List<(Int, AreaVolume)>()
  for day in 0..20 {
    error = if day == 19 { 0 } else if day % 2 == 0 { 80 } else { -80 }
    flights.push((day, Volume(450 * (day + 1) + error)))
  }

  books = [book_of(cut(1, clay, 100_000)), book_of(fill(2, design: 90_000), flights)]
  found = forecast_after(books, loads)
  expect (found.outcome, found.surplus_loose_m3) == (:balanced, 0)
}

test "an overdug cut, an overdrawn pile and an overfilled fill leave nothing to do" {
  books = [book_of(cut(1, clay, 10)), book_of(pile(2, clay)), book_of(fill(3, design: 10))]
  found = forecast_after(books, [load(1, 3, 130, at: 1), load(2, 3, 130, at: 1)])
  expect found.outcome == :balanced and found.hauls.is_empty()
}

test "without a rate, the nearer of two cuts is used, though both show the same distance" {
  far = Area { ..cut(2, clay, x: 1000), y: 30 }  // It's 0.45 m further.
  found =
    forecast_after([book_of(fill(1, design: 900)), book_of(far), book_of(cut(3, clay, x: 1000))])
  expect found.hauls.map(haul => (haul.from_area_id, haul.loose_m3, haul.distance_m))
    == [(3, 1300, 1000)]
  expect found.to_dispose == [Disposal { area_id: 2, material_id: 1, loose_m3: 1300 }]
}

test "each area is rounded by itself, so a site that balances exactly can fall short" {
  cuts = List.filled_by(10, id => book_of(cut(id, clay, 1005)))  // Each packs to 904.5.
  found = forecast_after(cuts + [book_of(fill(10, design: 9045))])
  expect (found.outcome, found.shortfall_compacted_m3) == (:shortfall, 5)
}

type Index = Int where 0 <= it <= 2
type Hour = Int where 0 <= it <= 4
data Trip { from: Index, to: Index, loose: soil.LoadVolume, at: Hour }

test "whatever was recorded, the fill that forbids clay is offered none, and all the work gets done" (
  designs: [AreaVolume; 4],
  measured: [[AreaVolume; 2]; 5],
  trips: List<Trip>,
) {
  areas = [
    cut(0, clay, designs[0]),
    cut(1, sand, designs[1]),
    pile(2, clay),
    fill(3, [], designs[2]),
    fill(4, [:clay], designs[3]),
  ]
  made = trips.filter(trip => layout.trip_refusal(areas[trip.from], areas[trip.to + 2]) is none)
  books = after_loads(
    areas.map(area => book_of(area, [(1, measured[area.id][0]), (3, measured[area.id][1])])),
    made.map(trip => load(trip.from, trip.to + 2, trip.loose, trip.at)),
  )
  fitted = calibration.calibrate(books, estimates())
  found = forecast(books, [clay, sand], fitted)
  expect found.hauls.all(haul => haul.to_area_id != 4 or haul.from_area_id == 1)
  expect found.to_buy.all(
    buy => buy.area_id != 4 or buy.choices.map(choice => choice.material_id) == [2]
  )
  for id in 3..=4 {
    lacks = max(designs[id - 1] - progress.volume_now(books[id], fitted), 0)
    hauled = found.hauls.sum(haul => if haul.to_area_id == id { haul.compacted_m3 } else { 0 })
    bought = found.to_buy.sum(buy => if buy.area_id == id { buy.compacted_m3 } else { 0 })
    expect (Volume(hauled + bought) - lacks).abs() <= 0.5
  }

  // Each line is rounded by itself, to a compacted cubic metre and then to a loose one.
  for id, material_id in [1, 2, 1] {
    now = F64(progress.volume_now(books[id], fitted))
    Factors { swell, compaction } = fitted.factors(material_id)
    has = max(if id == 2 { now } else { (F64(designs[id]) - now) * F64(swell) }, 0)
    lines = found.hauls
        .filter(haul => haul.from_area_id == id)
        .map(haul => (haul.material_id, haul.loose_m3))
      + found.to_dispose
        .filter(spare => spare.area_id == id)
        .map(spare => (spare.material_id, spare.loose_m3))
    expect lines.all(line => line.0 == material_id)
    expect (F64(lines.sum(line => line.1)) - has).abs()
      <= 0.51 * (F64(swell) / F64(compaction) + F64(lines.size)) + 0.01
  }
}

test "each purchase goes by its own fill's ban, and each disposal names its own area" {
  found = forecast_after([
    book_of(fill(7, [:clay, :sand], 10)),
    book_of(cut(6, sand, 0)),
    book_of(fill(5, [:clay], 0)),
    book_of(fill(4, [:sand], 90)),
    book_of(cut(3, sand, 150)),
    book_of(fill(2, [:clay], 100)),
  ])
  expect found.hauls.map(haul => (haul.from_area_id, haul.to_area_id, haul.material_id))
    == [(3, 2, 2)]
  expect found.to_dispose == [Disposal { area_id: 3, material_id: 2, loose_m3: 60 }]
  expect found.to_buy == [
    Purchase { area_id: 7, compacted_m3: 10, choices: [] },
    Purchase { area_id: 4, compacted_m3: 90, choices: [Choice { material_id: 1, loose_m3: 130 }] },
  ]
}
