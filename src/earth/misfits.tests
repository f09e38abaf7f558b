// Each period is what its loads say, and what its surveys do. The misfits are in cubic metres.
fn found(periods: [(F64, F64)]) -> List<F64> {
  readings = periods.map(((expected, surveyed)) => {
    Reading { by_material: [(1, expected)], surveyed, is_believable: true }
  })

  find(readings).map(misfit => F64(misfit) / 100)
}

test "three short periods that agree outvote a long one, even if they're a little rough" {
  expect found([(9000, 10_800), (1800, 0), (1800, 1820), (1800, 1800), (1800, 1770)])
    == [1800, -1800, 20, 0, -30]
}

test "short periods that are mostly noise don't outvote long ones, however many they are" {
  expect found([(10, 90), (10, -70), (10, 120), (10, 60), (10, 150), (900, 900), (900, 950)])
    == [80, -80, 110, 50, 140, 0, 50]
}

test "short periods that are mostly noise don't set the ratio of a material that's otherwise mixed" {
  alone = [90.0, 120, -70].map(surveyed => Reading {
    by_material: [(2, 10)],
    surveyed,
    is_believable: false,
  })

  mixed = [1000.0, 1100, 900].map(surveyed => {
    Reading { by_material: [(1, 500), (2, 500)], surveyed, is_believable: true }
  })

  expect find(alone + mixed).map(misfit => F64(misfit) / 100) == [80, 110, -80, 0, 100, -100]
}
