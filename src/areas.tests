import keys
import server/scenarios
import ./scene { open_site, with_server }

with scenarios
with Keys, KeyChecks = scene.fake_keys()

const bank: Str = `{"name":"Bank","kind":"fill","x":0,"y":5,"design_m3":800,"forbids":["peat"]}`

test "an engineer adds, revises and removes an area, and the others only read it" {
  with_server(() => {
    site = open_site()
    path = "{site.path}/areas"
    expect site.engineer.post(path, bank).status() == 201
    expect site.engineer.post(path, bank).text_at("code") == "name_taken"
    expect site.engineer.put("{path}/1", bank.replace("800", "950.5").replace("peat", "clay"))
        .status()
      == 200
    for other in [site.hauler, site.surveyor] {
      expect other.get(path).json_at("items.0")
        == `{"id":1,"name":"Bank","kind":"fill","x":0,"y":5,"design_m3":950.50,"forbids":["clay"]}`
      expect other.post(path, bank).status() == 403
      expect other.put("{path}/1", bank).status() == 403
      expect other.delete("{path}/1").status() == 403
    }

    expect site.engineer.delete("{path}/1").status() == 204
    expect site.engineer.get(path).int_at("items.size") == 0
  })
}

test "an area has just the fields of its kind" {
  with_server(() => {
    site = open_site()
    _ = site.add_material("clay")
    for fields in [
      `"kind":"fill","design_m3":1`,
      `"kind":"fill","forbids":[]`,
      `"kind":"fill","design_m3":1,"forbids":["caly"]`,
      `"kind":"fill","design_m3":1,"forbids":["clay","clay"]`,
      `"kind":"fill","design_m3":-1,"forbids":[]`,
      `"kind":"excavation","design_m3":1`,
      `"kind":"stockpile","material_id":1,"forbids":[]`,
      `"kind":"tip","material_id":1`,
      `"kind":"tip","forbids":["clay","clay"]`,
      `"kind":"supplier","material_id":1,"forbids":[]`,
    ] {
      body = "\{\"name\":\"A\",\"x\":0,\"y\":0,{fields}}"
      expect site.engineer.post("{site.path}/areas", body).status() == 400
    }
  })
}

test "an area's material is one of its site's, and neither it nor the kind changes" {
  with_server(() => {
    (site, other) = (open_site(), open_site("Dam"))
    expect [site.add_material("clay"), site.add_material("sand"), other.add_material("rock")]
      == [1, 2, 3]
    (path, pile) =
      ("{site.path}/areas", `{"name":"P","kind":"stockpile","x":0,"y":0,"material_id":1}`)
    expect site.engineer.post(path, pile.replace("1", "3")).text_at("code") == "unknown_material"
    expect site.engineer.post(path, pile).status() == 201
    expect site.engineer.put("{path}/1", pile.replace("1", "2")).text_at("code") == "fixed_field"
    expect site.engineer.put("{path}/1", pile.replace("stockpile", "supplier")).text_at("code")
      == "fixed_field"
  })
}
