fn stretches_of(readings: [Reading]) -> List<Stretch> { group(readings, misfits.find(readings)) }

// Each period's loads say 1,000, and the limits are a third either side of that.
fn grouped(surveyed: [F64]) -> List<(Int, Int)> {
  readings = surveyed.map(change => Reading {
    by_material: [(1, 1000)],
    surveyed: change,
    is_believable: 667 <= change <= 1333,
  })

  stretches_of(readings).map(stretch => (Int(stretch.start), Int(stretch.end)))
}

test "believable periods stay apart" {
  expect grouped([1000, 1300, 700]) == [(0, 1), (1, 2), (2, 3)]
  expect grouped([]) == []
}

test "a wrong survey joins the periods on each side of it, whichever is past a limit" {
  expect grouped([1000, 1300, 650, 1000]) == [(0, 1), (1, 3), (3, 4)]
  expect grouped([1000, 1350, 700, 1000]) == [(0, 1), (1, 3), (3, 4)]
  expect grouped([9000, -7000]) == [(0, 2)]
}

test "a misfit has to be more than half made up for, within four periods" {
  expect grouped([1000, 1000, 1600, 699]).last() == (2, 4)
  expect grouped([1000, 1000, 1600, 700]).last() == (3, 4)
  expect grouped([2000, 1000, 1000, 1000, 0]).size == 1
  expect grouped([2000, 1000, 1000, 1000, 1000, 0]).size == 6
}

test "a poor estimate doesn't make up for anything" {
  expect grouped([750, 750, 1500, 750, 750]).size == 5
  expect grouped([1000, 2000]).size == 2
}

test "a long pause makes up for the survey that it began with" {
  working = Reading { by_material: [(1, 1000)], surveyed: 1000, is_believable: true }
  idle = Reading { by_material: [], surveyed: 0, is_believable: false }
  readings = [working, Reading { ..working, surveyed: 1200 }]
    + List.filled(9, idle)
    + [Reading { ..idle, surveyed: -200 }]
  expect stretches_of(readings) == [Stretch { start: 0, end: 1 }, Stretch { start: 1, end: 12 }]
}

test "each period is in exactly one stretch" (changes: List<(u16, i16, Bool)>) {
  readings = changes.map(((expected, surveyed, is_believable)) => {
    Reading { by_material: [(1, F64(expected))], surveyed: F64(surveyed), is_believable }
  })

  periods = stretches_of(readings).flat_map(stretch => {
    List.filled_by(stretch.end - stretch.start, i => stretch.start + i)
  })

  expect periods == List.filled_by(readings.size, i => Int(i))
}
