// Priced forecasts, through the routes.
import keys
import server/scenarios { Reply }
import ./scene { TestSite, Trip, open_site, with_server }

with scenarios
with Keys, KeyChecks = scene.fake_keys()

// Its materials are Till, Slag and Sand, and its areas are numbered from 1.
fn site_with(areas: [Str]) -> TestSite {
  site = open_site()
  for material in [
    `{"name":"Till","soil_type":"clay","estimate":{"swell":1.25,"compaction":1}}`,
    `{"name":"Slag","soil_type":"contaminated","estimate":{"swell":1.25,"compaction":1}}`,
    `{"name":"Sand","soil_type":"sand","estimate":{"swell":1.1,"compaction":1}}`,
  ] {
    expect site.engineer.post("/sites/1/materials", material).status() == 201
  }

  for area in areas { site.add(area) }
  site
}

fn TestSite.add(self, area: Str) {
  expect @engineer.post("/sites/1/areas", area).status() == 201
}

fn TestSite.revise(self, id: Int, area: Str) {
  expect @engineer.put("/sites/1/areas/{id}", area).status() == 200
}

fn TestSite.set_rate(self, rate: Str) {
  expect @engineer.put("/sites/1/haul-rate", "\{\"per_m3_km\":{rate}}").status() == 200
}

fn TestSite.forecast(self) -> Reply { @engineer.get("/sites/1/forecast") }

// Each item of a list, as these of its fields with spaces between them.
fn lines(reply: Reply, list: Str, fields: [Str]) -> List<Text> {
  List.filled_by(
    reply.int_at("{list}.size"),
    i => fields.map(field => reply.json_at("{list}.{i}.{field}")).join(" "),
  )
}

fn hauls(reply: Reply) -> List<Text> {
  lines(reply, "hauls", ["from_area_id", "to_area_id", "cost"])
}

fn tippings(reply: Reply) -> List<Text> {
  lines(reply, "to_dispose", ["area_id", "tip_id", "cost"])
}

fn orders(reply: Reply, purchase: Int) -> List<Text> {
  lines(reply, "to_buy.{purchase}.orders", ["supplier_id", "compacted_m3", "loose_m3", "cost"])
}

fn total(reply: Reply) -> (Int, Bool) {
  (reply.int_at("cost"), reply.json_at("complete") == "true")
}

// ## Site A
const hill = 1
const works = 2
const bund = 3
const quarry = 4

const open_bund: Str = `{"name":"Bund","kind":"fill","x":1000,"y":0,"design_m3":1000,"forbids":[]}`
const quarry_fees: Str = `"fees":{"clay":8,"contaminated":90}`

fn quarry_with(fields: Str) -> Text {
  `{"name":"Quarry","kind":"tip","x":0,"y":4000,` + fields + "}"
}

fn unpriced_site_a() -> TestSite {
  site_with([
    `{"name":"Hill","kind":"excavation","x":0,"y":0,"material_id":1,"design_m3":1000}`,
    `{"name":"Works","kind":"excavation","x":3000,"y":0,"material_id":2,"design_m3":1000}`,
    open_bund,
    quarry_with(quarry_fees),
  ])
}

fn site_a() -> TestSite {
  site = unpriced_site_a()
  site.set_rate("0.5")
  site
}

fn TestSite.keep_slag_from_bund(self) { @revise(bund, open_bund.replace("[]", `["contaminated"]`)) }

test "with a rate, the soil that's dear to tip goes in the fill, and without one nothing is priced" {
  with_server(() => {
    site = unpriced_site_a()
    summary = `{"outcome":"surplus","surplus_loose_m3":1250,"shortfall_compacted_m3":0,`
    expect site.forecast().body
      == summary
        + `"hauls":[{"from_area_id":1,"to_area_id":3,"material_id":1,"loose_m3":1250,"compacted_m3":1000,"distance_m":1000}],`
        + `"to_dispose":[{"area_id":2,"material_id":2,"loose_m3":1250}],"to_buy":[],"warnings":[]}`

    site.set_rate("0.5")
    expect site.forecast().body
      == summary
        + `"hauls":[{"from_area_id":2,"to_area_id":3,"material_id":2,"loose_m3":1250,"compacted_m3":1000,"distance_m":2000,"cost":1250}],`
        + `"to_dispose":[{"area_id":1,"material_id":1,"loose_m3":1250,"tip_id":4,"distance_m":4000,"cost":12500}],`
        + `"to_buy":[],"cost":13750,"complete":true,"warnings":[]}`
  })
}

test "soil is left with no tip only if it has to be, whatever that costs" {
  with_server(() => {
    site = site_a()
    site.revise(quarry, quarry_with(`"fees":{"clay":10000}`))
    dear = site.forecast()
    expect hauls(dear) == ["{works} {bund} 1250"] and tippings(dear) == ["{hill} {quarry} 12502500"]
    expect total(dear) == (12_503_750, true)

    site.keep_slag_from_bund()
    stranded = site.forecast()
    expect hauls(stranded) == ["{hill} {bund} 625"] and total(stranded) == (625, false)
    expect stranded.json_at("to_dispose")
      == `[{"area_id":2,"material_id":2,"loose_m3":1250,"tip_id":null,"distance_m":null,"cost":null}]`
  })
}

test "a far tip with a low fee wins at a low rate, and each line is rounded with halves up" {
  with_server(() => {
    (site, field) = (site_a(), 5)
    site.add(`{"name":"Field","kind":"tip","x":0,"y":-16000,"fees":{"clay":3}}`)
    expect tippings(site.forecast()) == ["{hill} {quarry} 12500"]

    site.set_rate("0.25")
    expect tippings(site.forecast()) == ["{hill} {field} 8750"]
      and total(site.forecast()) == (9375, true)

    site.keep_slag_from_bund()
    found = site.forecast()
    expect hauls(found) == ["{hill} {bund} 313"] and tippings(found) == ["{works} {quarry} 114063"]
    expect total(found) == (114_376, true)
  })
}

test "the site's own soil is placed, though tipping and buying would be free" {
  with_server(() => {
    site = site_a()
    site.revise(
      quarry,
      `{"name":"Quarry","kind":"tip","x":3000,"y":0,"fees":{"clay":0,"contaminated":0}}`,
    )
    site.add(`{"name":"Gift","kind":"supplier","x":1000,"y":0,"material_id":1,"price":0}`)
    found = site.forecast()
    expect hauls(found) == ["{hill} {bund} 625"] and tippings(found) == ["{works} {quarry} 0"]
    expect found.json_at("to_buy") == "[]" and total(found) == (625, true)
  })
}

test "a tip can't forbid a type that it has a fee for, or a live load of" {
  with_server(() => {
    (site, path) = (site_a(), "/sites/1/areas/{quarry}")
    ban = `"forbids":["contaminated"]`
    expect site.engineer.put(path, quarry_with("{ban},{quarry_fees}")).status() == 400
    site.revise(quarry, quarry_with(ban))

    refused = site.haul(Trip { from: works, to: quarry })
    expect (refused.status(), refused.text_at("code")) == (409, "forbidden_soil")
    expect site.haul(Trip { from: hill, to: quarry }).status() == 201

    (target, body) = each(
      (path, quarry_with(`"forbids":["contaminated","clay"]`)),
      ("/sites/1/materials/1", `{"name":"Till","soil_type":"contaminated"}`),
    )
    revision = site.engineer.put(target, body)
    expect (revision.status(), revision.text_at("code")) == (409, "forbidden_soil")
    expect site.hauler.post("/sites/1/loads/1/void", "").status() == 204
    expect site.engineer.put(target, body).status() == 200
  })
}

// ## Site B
const yard = 1
const core = 2
const pit = 3
const merchant = 4

const pit_body: Str =
  `{"name":"Pit","kind":"supplier","x":0,"y":2000,"material_id":1,"price":4,"stock_m3":1500}`

const merchant_body: Str =
  `{"name":"Merchant","kind":"supplier","x":0,"y":6000,"material_id":3,"price":10}`

fn unpriced_site_b() -> TestSite {
  site_with([
    `{"name":"Yard","kind":"fill","x":0,"y":0,"design_m3":1000,"forbids":[]}`,
    `{"name":"Core","kind":"fill","x":0,"y":0,"design_m3":1000,"forbids":["sand"]}`,
    pit_body,
    merchant_body,
  ])
}

fn site_b() -> TestSite {
  site = unpriced_site_b()
  site.set_rate("0.5")
  site
}

test "a supplier's stock goes first to the fill that has no other" {
  with_server(() => {
    site = site_b()
    found = site.forecast()
    expect found.json_at("to_buy.0")
      == `{"area_id":1,"compacted_m3":1000,"choices":[{"material_id":1,"loose_m3":1250},`
        + `{"material_id":2,"loose_m3":1250},{"material_id":3,"loose_m3":1100}],"orders":[`
        + `{"supplier_id":3,"loose_m3":250,"compacted_m3":200,"distance_m":2000,"cost":1250},`
        + `{"supplier_id":4,"loose_m3":880,"compacted_m3":800,"distance_m":6000,"cost":11440}],"unsourced_m3":0}`
    expect orders(found, 1) == ["{pit} 1000 1250 6250"]
    expect total(found) == (18_940, true) and found.int_at("shortfall_compacted_m3") == 2000

    site.revise(pit, pit_body.replace("1500", "1501"))
    expect site.forecast().body == found.body

    site.revise(merchant, merchant_body.replace("10", "2.5"))
    expect orders(site.forecast(), 0) == ["{merchant} 1000 1100 6050"]
    expect total(site.forecast()) == (12_300, true)
  })
}

test "live loads use up a supplier's stock, and may go past it" {
  with_server(() => {
    site = site_b()
    expect site.haul(Trip { from: pit, to: yard, loose: 600 }).status() == 201
    short = site.forecast()
    expect orders(short, 0) == ["{merchant} 520 572 7436"]
      and orders(short, 1) == ["{pit} 720 900 4500"]
    expect lines(short, "to_buy", ["area_id", "unsourced_m3"]) == ["{yard} 0", "{core} 280"]
    expect total(short) == (11_936, false)

    expect site.haul(Trip { ticket: "T2", from: pit, to: core, loose: 1000 }).status() == 201
    expect orders(site.forecast(), 1) == []
      and site.forecast().int_at("to_buy.1.unsourced_m3") == 200

    for id in 1..=2 {
      expect site.hauler.post("/sites/1/loads/{id}/void", "").status() == 204
    }

    expect total(site.forecast()) == (18_940, true)
  })
}

test "a stock is converted by the fitted factors, and prices change no warning or other report" {
  with_server(() => {
    site = unpriced_site_b()
    site.revise(pit, pit_body.replace(`,"price":4,"stock_m3":1500`, ""))

    // The Till packs to 0.6, which with the estimate makes 0.68.
    expect site.haul(Trip { from: pit, to: core, loose: 1000 }).status() == 201
    expect site.survey(core, "2027-02-01T12:00:00Z", 480).status() == 201
    reports = ["totals", "factors", "progress", "areas/{pit}/periods"]
    before = reports.map(report => site.engineer.get("/sites/1/{report}").body)
    unpriced = site.forecast()
    expect unpriced.text_at("warnings.0.code") == "unusual_factor"

    site.revise(pit, pit_body)
    expect site.forecast().body == unpriced.body
    site.set_rate("0.5")
    expect reports.map(report => site.engineer.get("/sites/1/{report}").body) == before
    expect site.forecast().json_at("warnings") == unpriced.json_at("warnings")
    expect orders(site.forecast(), 1) == ["{pit} 272 500 2500"]
  })
}
