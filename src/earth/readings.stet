// One period of an area, as it's compared with the others. Volumes are in cubic metres of the
// area's own measure.

// `by_material` is what the loads say that the area grew by, for each material's id, and `surveyed`
// is what the surveys say. `is_believable` is from `lessons.is_believable`.
pub data Reading { by_material: List<(Int, F64)>, surveyed: F64, is_believable: Bool }

pub fn Reading.expected(self) -> F64 { @by_material.sum(((_, volume)) => volume) }

pub fn Reading.is_pause(self) -> Bool { @expected() == 0 }

pub fn Reading.ratio(self) -> F64 { @surveyed / @expected() }

// The id of the material that has this period to itself.
pub fn Reading.only_material(self) -> Int? {
  if @by_material is [(id, _)] and not @is_pause() { id } else { none }
}
