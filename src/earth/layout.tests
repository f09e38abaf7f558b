import ./samples { clay, cut, fill, pile, sand, supplier, tip }

test "soil goes from any source to a fill, a tip or a pile of its own material" {
  from = each(cut(1, clay), pile(1, clay), supplier(1, clay))
  expect trip_refusal(from, each(fill(2, [:peat]), tip(2), tip(2, [:peat]), pile(2, clay))) is none
  expect trip_refusal(from, each(fill(2, [:peat, :clay]), tip(2, [:peat, :clay])))
    == :forbidden_soil
  expect trip_refusal(from, pile(2, sand)) == :mixed_stockpile
}

test "two clays don't share a pile" {
  expect trip_refusal(cut(1, clay), pile(2, Soil { ..clay, material_id: 9 })) == :mixed_stockpile
}

test "soil doesn't go backward or in a circle" {
  expect trip_refusal(each(fill(1), tip(1)), fill(2)) == :not_a_source
  expect trip_refusal(pile(1, clay), each(cut(2, clay), supplier(2, clay))) == :not_a_destination
  expect trip_refusal(pile(1, clay), pile(1, clay)) == :same_area
}
