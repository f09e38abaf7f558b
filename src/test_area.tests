// An area as a test sends it. It takes any names and volumes, so it can be one that's refused.
import json { Json }
import ./earth/prices { Price }
import ./earth/soil { Volume }

// A field that's none is left out. `forbids` is sent as null if it's `some(none)`.
pub data TestArea is Json {
  name: Text,
  kind: Text,
  x: Int = 0,
  y: Int = 0,
  material_id: Int? = none,
  design_m3: Volume? = none,
  forbids: List<Text>?? = none,
  fees: Map<Text, Price>? = none,
  price: Price? = none,
  stock_m3: Volume? = none,
}

pub fn TestArea.excavation(name: Str, material_id: Int, design_m3: Volume) -> TestArea {
  TestArea { name, kind: "excavation", material_id, design_m3 }
}

pub fn TestArea.stockpile(name: Str, material_id: Int) -> TestArea {
  TestArea { name, kind: "stockpile", material_id }
}

pub fn TestArea.fill(name: Str, design_m3: Volume) -> TestArea {
  TestArea { name, kind: "fill", design_m3 }.forbidding([])
}

pub fn TestArea.supplier(
  name: Str,
  material_id: Int,
  price: Price? = none,
  stock_m3: Volume? = none,
) -> TestArea {
  TestArea { name, kind: "supplier", material_id, price, stock_m3 }
}

pub fn TestArea.tip(name: Str) -> TestArea { TestArea { name, kind: "tip" } }

// Each of these returns a changed copy.

pub fn TestArea.at(self, x: Int, y: Int) -> TestArea { TestArea { ..self, x, y } }

pub fn TestArea.forbidding(self, types: List<Text>) -> TestArea {
  TestArea { ..self, forbids: some(some(types)) }
}

pub fn TestArea.charging(self, fees: List<(Text, Price)>) -> TestArea {
  TestArea { ..self, fees: Map.of_pairs(fees) }
}

pub fn TestArea.body(self) -> Text { json.encode(self) }

// `members` is JSON that the fields can't hold, such as a price with three decimals.
pub fn TestArea.body_with(self, members: Str) -> Text { "{@body().trim_suffix("}")},{members}}" }
