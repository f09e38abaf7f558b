import keys
import tasks
import server/scenarios
import ./scene { Trip, open_site, with_server }
import ./test_area { TestArea }

with scenarios
with Keys, KeyChecks = scene.fake_keys()

const bank: Str = `{"name":"Bank","kind":"fill","x":0,"y":5,"design_m3":800,"forbids":["peat"]}`

test "an engineer adds, revises and removes an area, and the others only read it" {
  with_server(() => {
    site = open_site()
    path = "{site.path}/areas"
    expect site.engineer.post(path, bank).status() == 201
    expect site.engineer.post(path, bank).text_at("code") == "name_taken"
    expect site.engineer.put("{path}/1", bank.replace("800", "950.5").replace("peat", "clay"))
        .status()
      == 200
    for other in [site.hauler, site.surveyor] {
      expect other.get(path).json_at("items.0")
        == `{"id":1,"name":"Bank","kind":"fill","x":0,"y":5,"design_m3":950.50,"forbids":["clay"]}`
      expect other.post(path, bank).status() == 403
      expect other.put("{path}/1", bank).status() == 403
      expect other.delete("{path}/1").status() == 403
    }

    expect site.engineer.delete("{path}/1").status() == 204
    expect site.engineer.get(path).int_at("items.size") == 0
  })
}

test "an area has just the fields of its kind" {
  with_server(() => {
    site = open_site()
    _ = site.add_material("clay")
    (fill, tip) = (TestArea.fill("A", 1), TestArea.tip("A"))
    (pile, supplier) = (TestArea.stockpile("A", 1), TestArea.supplier("A", 1))
    for (area, words) in [
      (TestArea { ..fill, forbids: none }, "forbids is needed"),
      (TestArea { ..fill, design_m3: none }, "design_m3 is needed"),
      (fill.forbidding(["caly"]), "forbids"),
      (fill.forbidding(["clay", "clay"]), "names a type twice"),
      (TestArea.fill("A", -1), "design_m3"),
      (TestArea { ..TestArea.excavation("A", 1, 1), material_id: none }, "material_id is needed"),
      (pile.forbidding([]), "only for a fill or a tip"),
      (TestArea { ..pile, design_m3: 1 }, "design_m3 is needed"),
      (TestArea { ..tip, material_id: 1 }, "material_id is needed"),
      (tip.forbidding(["clay", "clay"]), "names a type twice"),
      (supplier.forbidding([]), "only for a fill or a tip"),
      (supplier.charging([]), "only for a tip"),
      (TestArea { ..tip, stock_m3: 1 }, "only for a supplier"),
    ] {
      reply = site.post_area(area)
      expect reply.status() == 400 and reply.text_at("error").contains(words)
    }
  })
}

test "prices are refused out of range, with a third decimal, or on the wrong kind of area" {
  with_server(() => {
    site = open_site()
    _ = site.add_material("clay")
    (tip, supplier) = (TestArea.tip("A"), TestArea.supplier("A", 1))
    ids = Map.of(
      [tip, supplier],
      area => (area.kind, site.add_area(TestArea { ..area, name: area.kind })),
    )
    for (area, fields) in [
      (tip, `"fees":{"clay":8.005}`),
      (tip, `"fees":{"clay":-0.01}`),
      (tip, `"fees":{"clay":10000.01}`),
      (tip, `"fees":{"clay":null}`),
      (tip, `"fees":{"clay":8,"clay":9}`),
      (tip, `"fees":{"mud":8}`),
      (tip, `"fees":[["clay",8]]`),
      (tip, `"fees":{"sand":1,"clay":0},"forbids":["peat","clay"]`),
      (tip, `"price":4`),
      (tip, `"stock_m3":4`),
      (supplier, `"fees":{}`),
      (supplier, `"price":-1`),
      (supplier, `"price":4.001`),
      (supplier, `"price":10000.01`),
      (supplier, `"stock_m3":-1`),
      (supplier, `"stock_m3":100000000.01`),
      (TestArea.fill("A", 1), `"fees":{"clay":8}`),
      (TestArea.stockpile("A", 1), `"stock_m3":4`),
      (TestArea.excavation("A", 1, 1), `"price":4`),
    ] {
      body = area.body_with(fields)
      expect (fields, site.engineer.post("{site.path}/areas", body).status()) == (fields, 400)
      if ids.get(area.kind) is some(id) {
        expect (fields, site.engineer.put("{site.path}/areas/{id}", body).status()) == (fields, 400)
      }
    }
  })
}

// The reply that shows this as a site's first area.
fn as_shown(area: TestArea) -> Text { `{"id":1,` + area.body().trim_prefix("\{") }

test "only the engineer sees an area's prices, and those that a revision leaves out are removed" {
  with_server(() => {
    site = open_site()
    _ = site.add_material("clay")
    (tip, supplier) = (TestArea.tip("A").forbidding(["peat"]), TestArea.supplier("A", 1))
    (plain, priced) = each(
      (tip, tip.charging([("clay", 0), ("contaminated", 10_000)])),
      (supplier, TestArea { ..supplier, price: 10_000, stock_m3: 100_000_000 }),
    )
    path = "{site.path}/areas"
    expect site.post_area(priced).body == as_shown(priced)
    expect site.engineer.get(path).json_at("items.0") == as_shown(priced)
    for other in [site.hauler, site.surveyor] {
      expect other.get(path).json_at("items.0") == as_shown(plain)
    }

    for revision in [plain, priced] {
      site.revise(1, revision)
      expect site.engineer.get(path).json_at("items.0") == as_shown(revision)
    }
  })
}

test "an area's material is one of its site's, and neither it nor the kind changes" {
  with_server(() => {
    (site, other) = (open_site(), open_site("Dam"))
    expect [site.add_material("clay"), site.add_material("sand"), other.add_material("rock")]
      == [1, 2, 3]
    expect site.post_area(TestArea.stockpile("P", 3)).text_at("code") == "unknown_material"
    expect site.post_area(TestArea.stockpile("P", 1)).status() == 201
    expect site.put_area(1, TestArea.stockpile("P", 2)).text_at("code") == "fixed_field"
    expect site.put_area(1, TestArea.supplier("P", 1)).text_at("code") == "fixed_field"
  })
}

test "changing a tip's fee doesn't lift its ban" {
  with_server(() => {
    site = open_site()
    _ = site.add_material("contaminated")
    works = site.add_area(TestArea.excavation("Works", 1, 1000))
    dearer = TestArea.tip("Quarry").charging([("clay", 9)])
    quarry = site.add_area(dearer.charging([("clay", 8)]).forbidding(["contaminated"]))
    (list, trip) = ("{site.path}/areas", Trip { from: works, to: quarry })
    for ban in [Ban.left_out, Ban.null] {
      expect site.put_area(quarry, ban.on(dearer)).status() == 400
      expect site.engineer.get(list).json_at("items.1.fees.clay") == "8.00"
      expect site.haul(trip).text_at("code") == "forbidden_soil"
    }

    site.revise(quarry, dearer.forbidding(["contaminated"]))
    expect site.engineer.get(list).json_at("items.1.fees.clay") == "9.00"
    expect site.haul(trip).text_at("code") == "forbidden_soil"

    site.revise(quarry, dearer.forbidding([]))
    expect site.haul(trip).status() == 201
    site.revise(quarry, dearer)
  })
}

// The ways to send an area's `forbids`.
type Ban = left_out | null | nothing | peat | peat_and_rock

fn Ban.on(self, area: TestArea) -> TestArea {
  match self {
    :left_out => TestArea { ..area, forbids: none }
    :null => TestArea { ..area, forbids: some(none) }
    :nothing => area.forbidding([])
    :peat => area.forbidding(["peat"])
    :peat_and_rock => area.forbidding(["peat", "rock"])
  }
}

fn Ban.is_sent(self) -> Bool { self is not :left_out | :null }

test "an area's ban changes only when forbids is sent, and a refused revision changes nothing" {
  area = each(TestArea.tip("A"), TestArea.fill("A", 1))
  is_tip = area.kind == "tip"
  with_server(() => {
    site = open_site()
    list = "{site.path}/areas"
    id = site.add_area(area.forbidding([]))
    for was in Ban.all.filter(ban => ban.is_sent() or is_tip) {
      for sent in Ban.all {
        for step in [Ban.nothing, was] { site.revise(id, step.on(area)) }

        before = site.engineer.get(list).body
        revision = sent.on(area).at(5, 0)
        status = site.put_area(id, revision).status()
        after = site.engineer.get(list)
        if sent.is_sent() {
          expect status == 200 and after.json_at("items.0") == as_shown(revision)
        } else if is_tip and was is not :peat | :peat_and_rock {
          expect status == 200 and not after.contains("forbids")
        } else {
          expect (was, sent, status, after.body) == (was, sent, 400, before)
        }
      }
    }
  })
}

test "a ban isn't lifted by revisions that are sent at the same time" {
  with_server(() => {
    (site, tip) = (open_site(), TestArea.tip("A"))
    id = site.add_area(tip)
    banning = each(0..4)
    statuses = tasks.map_index(4, i => {
      ban: Ban = if i == banning { :peat } else { :left_out }
      site.put_area(id, ban.on(tip).at(i, 0)).status()
    })

    expect statuses[banning] == 200
    expect site.engineer.get("{site.path}/areas").contains("peat")
  })
}
