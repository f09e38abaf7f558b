import keys
import tasks
import server/scenarios
import ./scene { Trip, open_site, with_server }

with scenarios
with Keys, KeyChecks = scene.fake_keys()

const bank: Str = `{"name":"Bank","kind":"fill","x":0,"y":5,"design_m3":800,"forbids":["peat"]}`

test "an engineer adds, revises and removes an area, and the others only read it" {
  with_server(() => {
    site = open_site()
    path = "{site.path}/areas"
    expect site.engineer.post(path, bank).status() == 201
    expect site.engineer.post(path, bank).text_at("code") == "name_taken"
    expect site.engineer.put("{path}/1", bank.replace("800", "950.5").replace("peat", "clay"))
        .status()
      == 200
    for other in [site.hauler, site.surveyor] {
      expect other.get(path).json_at("items.0")
        == `{"id":1,"name":"Bank","kind":"fill","x":0,"y":5,"design_m3":950.50,"forbids":["clay"]}`
      expect other.post(path, bank).status() == 403
      expect other.put("{path}/1", bank).status() == 403
      expect other.delete("{path}/1").status() == 403
    }

    expect site.engineer.delete("{path}/1").status() == 204
    expect site.engineer.get(path).int_at("items.size") == 0
  })
}

test "an area has just the fields of its kind" {
  with_server(() => {
    site = open_site()
    _ = site.add_material("clay")
    for fields in [
      `"kind":"fill","design_m3":1`,
      `"kind":"fill","forbids":[]`,
      `"kind":"fill","design_m3":1,"forbids":["caly"]`,
      `"kind":"fill","design_m3":1,"forbids":["clay","clay"]`,
      `"kind":"fill","design_m3":-1,"forbids":[]`,
      `"kind":"excavation","design_m3":1`,
      `"kind":"stockpile","material_id":1,"forbids":[]`,
      `"kind":"tip","material_id":1`,
      `"kind":"tip","forbids":["clay","clay"]`,
      `"kind":"supplier","material_id":1,"forbids":[]`,
    ] {
      body = "\{\"name\":\"A\",\"x\":0,\"y\":0,{fields}}"
      expect site.engineer.post("{site.path}/areas", body).status() == 400
    }
  })
}

test "prices are refused out of range, with a third decimal, or on the wrong kind of area" {
  with_server(() => {
    site = open_site()
    _ = site.add_material("clay")
    (tip, supplier) = (`"kind":"tip"`, `"kind":"supplier","material_id":1`)
    ids = Map.of_pairs([
      (tip, site.add_area("Tip", tip)),
      (supplier, site.add_area("Pit", supplier)),
    ])
    for (kind, fields) in [
      (tip, `"fees":{"clay":8.005}`),
      (tip, `"fees":{"clay":-0.01}`),
      (tip, `"fees":{"clay":10000.01}`),
      (tip, `"fees":{"clay":null}`),
      (tip, `"fees":{"clay":8,"clay":9}`),
      (tip, `"fees":{"mud":8}`),
      (tip, `"fees":[["clay",8]]`),
      (tip, `"fees":{"sand":1,"clay":0},"forbids":["peat","clay"]`),
      (tip, `"price":4`),
      (tip, `"stock_m3":4`),
      (supplier, `"fees":{}`),
      (supplier, `"price":-1`),
      (supplier, `"price":4.001`),
      (supplier, `"price":10000.01`),
      (supplier, `"stock_m3":-1`),
      (supplier, `"stock_m3":100000000.01`),
      (`"kind":"fill","design_m3":1,"forbids":[]`, `"fees":{"clay":8}`),
      (`"kind":"stockpile","material_id":1`, `"stock_m3":4`),
      (`"kind":"excavation","material_id":1,"design_m3":1`, `"price":4`),
    ] {
      body = "\{\"name\":\"A\",\"x\":0,\"y\":0,{kind},{fields}}"
      expect (fields, site.engineer.post("{site.path}/areas", body).status()) == (fields, 400)
      if ids.get(kind) is some(id) {
        expect (fields, site.engineer.put("{site.path}/areas/{id}", body).status()) == (fields, 400)
      }
    }
  })
}

test "only the engineer sees an area's prices, and those that a revision leaves out are removed" {
  with_server(() => {
    site = open_site()
    _ = site.add_material("clay")
    (plain, prices) = each(
      (
        `"kind":"tip","x":0,"y":0,"forbids":["peat"]`,
        `"fees":{"clay":0.00,"contaminated":10000.00}`,
      ),
      (`"kind":"supplier","x":0,"y":0,"material_id":1`, `"price":10000.00,"stock_m3":100000000.00`),
    )
    path = "{site.path}/areas"
    (with_prices, without) = ("\"name\":\"A\",{plain},{prices}}", "\"name\":\"A\",{plain}}")
    expect site.engineer.post(path, "\{{with_prices}").body == "\{\"id\":1,{with_prices}"
    expect site.engineer.get(path).json_at("items.0") == "\{\"id\":1,{with_prices}"
    for other in [site.hauler, site.surveyor] {
      expect other.get(path).json_at("items.0") == "\{\"id\":1,{without}"
    }

    for revision in [without, with_prices] {
      expect site.engineer.put("{path}/1", "\{{revision}").status() == 200
      expect site.engineer.get(path).json_at("items.0") == "\{\"id\":1,{revision}"
    }
  })
}

test "an area's material is one of its site's, and neither it nor the kind changes" {
  with_server(() => {
    (site, other) = (open_site(), open_site("Dam"))
    expect [site.add_material("clay"), site.add_material("sand"), other.add_material("rock")]
      == [1, 2, 3]
    (path, pile) =
      ("{site.path}/areas", `{"name":"P","kind":"stockpile","x":0,"y":0,"material_id":1}`)
    expect site.engineer.post(path, pile.replace("1", "3")).text_at("code") == "unknown_material"
    expect site.engineer.post(path, pile).status() == 201
    expect site.engineer.put("{path}/1", pile.replace("1", "2")).text_at("code") == "fixed_field"
    expect site.engineer.put("{path}/1", pile.replace("stockpile", "supplier")).text_at("code")
      == "fixed_field"
  })
}

test "changing a tip's fee doesn't lift its ban" {
  with_server(() => {
    site = open_site()
    _ = site.add_material("contaminated")
    works = site.add_area("Works", `"kind":"excavation","material_id":1,"design_m3":1000`)
    quarry = site.add_area("Quarry", `"kind":"tip","forbids":["contaminated"],"fees":{"clay":8}`)
    (list, path) = ("{site.path}/areas", "{site.path}/areas/{quarry}")
    dearer = `{"name":"Quarry","kind":"tip","x":0,"y":0,"fees":{"clay":9}`
    trip = Trip { from: works, to: quarry }
    for ending in ["}", `,"forbids":null}`] {
      expect site.engineer.put(path, dearer + ending).status() == 400
      expect site.engineer.get(list).json_at("items.1.fees.clay") == "8.00"
      expect site.haul(trip).text_at("code") == "forbidden_soil"
    }

    expect site.engineer.put(path, dearer + `,"forbids":["contaminated"]}`).status() == 200
    expect site.engineer.get(list).json_at("items.1.fees.clay") == "9.00"
    expect site.haul(trip).text_at("code") == "forbidden_soil"

    expect site.engineer.put(path, dearer + `,"forbids":[]}`).status() == 200
    expect site.haul(trip).status() == 201
    expect site.engineer.put(path, dearer + "}").status() == 200
  })
}

// The JSON of an area that forbids these, or that leaves the field out.
fn forbidding(kind: Str, forbids: Str?, x: Int = 0) -> Text {
  field = if forbids is some(types) { ",\"forbids\":{types}" } else { "" }
  "\{\"name\":\"A\",\"x\":{x},\"y\":0,{kind}{field}}"
}

const tip_kind: Str = `"kind":"tip"`

type Ban = left_out | null | nothing | peat | peat_and_rock

table Ban.json(self) -> Str? {
  :left_out      => none
  :null          => "null"
  :nothing       => "[]"
  :peat          => `["peat"]`
  :peat_and_rock => `["peat","rock"]`
}

fn Ban.is_sent(self) -> Bool { self is not :left_out | :null }

test "an area's ban changes only when forbids is sent, and a refused revision changes nothing" {
  kind = each(tip_kind, `"kind":"fill","design_m3":1`)
  with_server(() => {
    site = open_site()
    list = "{site.path}/areas"
    expect site.engineer.post(list, forbidding(kind, "[]")).status() == 201
    for was in Ban.all.filter(ban => ban.is_sent() or kind == tip_kind) {
      for sent in Ban.all {
        for step in [Ban.nothing, was] {
          expect site.engineer.put("{list}/1", forbidding(kind, step.json())).status() == 200
        }

        before = site.engineer.get(list).body
        status = site.engineer.put("{list}/1", forbidding(kind, sent.json(), x: 5)).status()
        after = site.engineer.get(list)
        if sent.is_sent() {
          expect status == 200 and after.json_at("items.0.forbids") == sent.json()
        } else if kind == tip_kind and was is not :peat | :peat_and_rock {
          expect status == 200 and not after.contains("forbids")
        } else {
          expect (was, sent, status, after.body) == (was, sent, 400, before)
        }
      }
    }
  })
}

test "a ban isn't lifted by revisions that are sent at the same time" {
  with_server(() => {
    site = open_site()
    list = "{site.path}/areas"
    expect site.engineer.post(list, forbidding(tip_kind, none)).status() == 201
    banning = each(0..4)
    statuses = tasks.map_index(4, i => {
      ban: Ban = if i == banning { :peat } else { :left_out }
      site.engineer.put("{list}/1", forbidding(tip_kind, ban.json(), x: i)).status()
    })

    expect statuses[banning] == 200
    expect site.engineer.get(list).contains("peat")
  })
}
