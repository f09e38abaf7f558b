// Priced forecasts, through the routes.
import keys
import server/scenarios { Reply }
import ./priced_scene {
  bund, bund_area, pit_area, quarry, quarry_area, sand, site_with, surplus_site, till, works,
}
import ./scene { TestSite, Trip, hill, noon, with_server }
import ./test_area { TestArea }

with scenarios
with Keys, KeyChecks = scene.fake_keys()

// Each item of a list, as these of its fields with spaces between them.
fn lines(reply: Reply, list: Str, fields: [Str]) -> List<Text> {
  List.filled_by(
    reply.int_at("{list}.size"),
    i => fields.map(field => reply.json_at("{list}.{i}.{field}")).join(" "),
  )
}

fn hauls(reply: Reply) -> List<Text> {
  lines(reply, "hauls", ["from_area_id", "to_area_id", "cost"])
}

fn tippings(reply: Reply) -> List<Text> {
  lines(reply, "to_dispose", ["area_id", "tip_id", "cost"])
}

fn orders(reply: Reply, purchase: Int) -> List<Text> {
  lines(reply, "to_buy.{purchase}.orders", ["supplier_id", "compacted_m3", "loose_m3", "cost"])
}

fn total(reply: Reply) -> (Int, Bool) {
  (reply.int_at("cost"), reply.json_at("complete") == "true")
}

// ## A site with too much

fn priced_surplus_site() -> TestSite {
  site = surplus_site()
  site.set_rate(0.5)
  site
}

fn TestSite.keep_slag_from_bund(self) { @revise(bund, bund_area.forbidding(["contaminated"])) }

test "with a rate, the soil that's dear to tip goes in the fill, and without one nothing is priced" {
  with_server(() => {
    site = surplus_site()
    summary = `{"outcome":"surplus","surplus_loose_m3":1250,"shortfall_compacted_m3":0,`
    expect site.forecast().body
      == summary
        + `"hauls":[{"from_area_id":1,"to_area_id":3,"material_id":1,"loose_m3":1250,"compacted_m3":1000,"distance_m":1000}],`
        + `"to_dispose":[{"area_id":2,"material_id":2,"loose_m3":1250}],"to_buy":[],"warnings":[]}`

    site.set_rate(0.5)
    expect site.forecast().body
      == summary
        + `"hauls":[{"from_area_id":2,"to_area_id":3,"material_id":2,"loose_m3":1250,"compacted_m3":1000,"distance_m":2000,"cost":1250}],`
        + `"to_dispose":[{"area_id":1,"material_id":1,"loose_m3":1250,"tip_id":4,"distance_m":4000,"cost":12500}],`
        + `"to_buy":[],"cost":13750,"complete":true,"warnings":[]}`
  })
}

test "soil is left with no tip only if it has to be, whatever that costs" {
  with_server(() => {
    site = priced_surplus_site()
    site.revise(quarry, quarry_area.charging([("clay", 10_000)]))
    dear = site.forecast()
    expect hauls(dear) == ["{works} {bund} 1250"] and tippings(dear) == ["{hill} {quarry} 12502500"]
    expect total(dear) == (12_503_750, true)

    site.keep_slag_from_bund()
    stranded = site.forecast()
    expect hauls(stranded) == ["{hill} {bund} 625"] and total(stranded) == (625, false)
    expect stranded.json_at("to_dispose")
      == `[{"area_id":2,"material_id":2,"loose_m3":1250,"tip_id":null,"distance_m":null,"cost":null}]`
  })
}

test "a far tip with a low fee wins at a low rate, and each line is rounded with halves up" {
  with_server(() => {
    site = priced_surplus_site()
    field = site.add_area(TestArea.tip("Field").at(0, -16_000).charging([("clay", 3)]))
    expect tippings(site.forecast()) == ["{hill} {quarry} 12500"]

    site.set_rate(0.25)
    expect tippings(site.forecast()) == ["{hill} {field} 8750"]
      and total(site.forecast()) == (9375, true)

    site.keep_slag_from_bund()
    found = site.forecast()
    expect hauls(found) == ["{hill} {bund} 313"] and tippings(found) == ["{works} {quarry} 114063"]
    expect total(found) == (114_376, true)
  })
}

test "the site's own soil is placed, though tipping and buying would be free" {
  with_server(() => {
    site = priced_surplus_site()
    site.revise(quarry, quarry_area.at(3000, 0).charging([("clay", 0), ("contaminated", 0)]))
    _ = site.add_area(TestArea.supplier("Gift", till, price: 0).at(1000, 0))
    found = site.forecast()
    expect hauls(found) == ["{hill} {bund} 625"] and tippings(found) == ["{works} {quarry} 0"]
    expect found.json_at("to_buy") == "[]" and total(found) == (625, true)
  })
}

test "a tip can't forbid a type that it has a fee for, or a live load of" {
  with_server(() => {
    site = priced_surplus_site()
    expect site.put_area(quarry, quarry_area.forbidding(["contaminated"])).status() == 400
    without_fees = TestArea { ..quarry_area, fees: none }
    site.revise(quarry, without_fees.forbidding(["contaminated"]))

    refused = site.haul(Trip { from: works, to: quarry })
    expect (refused.status(), refused.text_at("code")) == (409, "forbidden_soil")
    expect site.haul(Trip { from: hill, to: quarry }).status() == 201

    (target, body) = each(
      ("/sites/1/areas/{quarry}", without_fees.forbidding(["contaminated", "clay"]).body()),
      ("/sites/1/materials/1", `{"name":"Till","soil_type":"contaminated"}`),
    )
    revision = site.engineer.put(target, body)
    expect (revision.status(), revision.text_at("code")) == (409, "forbidden_soil")
    expect site.hauler.post("/sites/1/loads/1/void", "").status() == 204
    expect site.engineer.put(target, body).status() == 200
  })
}

// ## A site with too little
const yard = 1
const core = 2
const pit = 3
const merchant = 4

const merchant_area = TestArea.supplier("Merchant", sand, price: 10).at(0, 6000)

fn short_site() -> TestSite {
  site_with([
    TestArea.fill("Yard", 1000),
    TestArea.fill("Core", 1000).forbidding(["sand"]),
    pit_area,
    merchant_area,
  ])
}

fn priced_short_site() -> TestSite {
  site = short_site()
  site.set_rate(0.5)
  site
}

test "a supplier's stock goes first to the fill that has no other" {
  with_server(() => {
    site = priced_short_site()
    found = site.forecast()
    expect found.json_at("to_buy.0")
      == `{"area_id":1,"compacted_m3":1000,"choices":[{"material_id":1,"loose_m3":1250},`
        + `{"material_id":2,"loose_m3":1250},{"material_id":3,"loose_m3":1100}],"orders":[`
        + `{"supplier_id":3,"loose_m3":250,"compacted_m3":200,"distance_m":2000,"cost":1250},`
        + `{"supplier_id":4,"loose_m3":880,"compacted_m3":800,"distance_m":6000,"cost":11440}],"unsourced_m3":0}`
    expect orders(found, 1) == ["{pit} 1000 1250 6250"]
    expect total(found) == (18_940, true) and found.int_at("shortfall_compacted_m3") == 2000

    site.revise(pit, TestArea { ..pit_area, stock_m3: 1501 })
    expect site.forecast().body == found.body

    site.revise(merchant, TestArea { ..merchant_area, price: 2.5 })
    expect orders(site.forecast(), 0) == ["{merchant} 1000 1100 6050"]
    expect total(site.forecast()) == (12_300, true)
  })
}

test "live loads use up a supplier's stock, and may go past it" {
  with_server(() => {
    site = priced_short_site()
    expect site.haul(Trip { from: pit, to: yard, loose: 600 }).status() == 201
    short = site.forecast()
    expect orders(short, 0) == ["{merchant} 520 572 7436"]
      and orders(short, 1) == ["{pit} 720 900 4500"]
    expect lines(short, "to_buy", ["area_id", "unsourced_m3"]) == ["{yard} 0", "{core} 280"]
    expect total(short) == (11_936, false)

    expect site.haul(Trip { ticket: "T2", from: pit, to: core, loose: 1000 }).status() == 201
    expect orders(site.forecast(), 1) == []
      and site.forecast().int_at("to_buy.1.unsourced_m3") == 200

    for id in 1..=2 {
      expect site.hauler.post("/sites/1/loads/{id}/void", "").status() == 204
    }

    expect total(site.forecast()) == (18_940, true)
  })
}

test "a stock is converted by the fitted factors, and prices change no warning or other report" {
  with_server(() => {
    site = short_site()
    site.revise(pit, TestArea { ..pit_area, price: none, stock_m3: none })

    // The Till packs to 0.6, which with the estimate makes 0.68.
    expect site.haul(Trip { from: pit, to: core, loose: 1000 }).status() == 201
    expect site.survey(core, noon, 480).status() == 201
    reports = ["totals", "factors", "progress", "areas/{pit}/periods"]
    before = reports.map(report => site.engineer.get("/sites/1/{report}").body)
    unpriced = site.forecast()
    expect unpriced.text_at("warnings.0.code") == "unusual_factor"

    site.revise(pit, pit_area)
    expect site.forecast().body == unpriced.body
    site.set_rate(0.5)
    expect reports.map(report => site.engineer.get("/sites/1/{report}").body) == before
    expect site.forecast().json_at("warnings") == unpriced.json_at("warnings")
    expect orders(site.forecast(), 1) == ["{pit} 272 500 2500"]
  })
}
