// The database keeps its rules by itself, so these tests write to it as another program would.
import keys
import sql
import server/db { Db }
import server/scenarios
import server/test_db
import ./scene { Trip, lay_out, with_server }
import ./test_area { TestArea }

with scenarios
with Keys, KeyChecks = scene.fake_keys()

fn is_stored(statement: sql.Statement) -> Bool {
  with db.Pool = db.new_pool(), Db = test_db.of_scene() {
    db.transaction(tx => tx.execute(statement)) catch _ { return false }
  }

  true
}

fn new_load(ticket: Str, from: Int, to: Int) -> sql.Statement {
  """
    insert into load (site_id, hauler_id, ticket, from_area_id, to_area_id, loose_m3, left_at, arrived_at)
    values (1, 3, {ticket}, {from}, {to}, 13, now(), now())
    """
}

test "the route and the database take the same trips, and every report can read them" {
  with_server(() => {
    (site, at) = lay_out()
    till =
      site.engineer.post("{site.path}/materials", `{"name":"till","soil_type":"clay"}`).int_at("id")
    till_pile = site.add_area(TestArea.stockpile("till pile", till))
    second_pile = site.add_area(TestArea.stockpile("second clay pile", 1))
    clay_pit = site.add_area(TestArea.supplier("clay pit", 1))
    tip = site.add_area(TestArea.tip("tip"))
    sand_tip = site.add_area(TestArea.tip("sand tip").forbidding(["clay"]))
    destinations = Map.of_pairs([
      (at.clay_cut, Set.of([at.clay_pile, second_pile, at.bank, tip])),
      (at.sand_cut, Set.of([at.bank, at.core, tip, sand_tip])),
      (at.clay_pile, Set.of([second_pile, at.bank, tip])),
      (second_pile, Set.of([at.clay_pile, at.bank, tip])),
      (till_pile, Set.of([at.bank, tip])),
      (clay_pit, Set.of([at.clay_pile, second_pile, at.bank, tip])),
    ])

    for from in 1..=sand_tip {
      for to in 1..=sand_tip {
        is_allowed = destinations.get(from) is some(allowed) and allowed.has(to)
        status = site.haul(Trip { ticket: "route-{from}-{to}", from, to }).status()
        expect (from, to, status) == (from, to, if is_allowed { 201 } else { 409 })
        expect (from, to, is_stored(new_load("sql-{from}-{to}", from, to)))
          == (from, to, is_allowed)
      }
    }

    expect site.engineer.get("{site.path}/totals").int_at("loads") == 2 * 20
    for report in ["factors", "progress", "forecast", "areas/{tip}/periods"] {
      expect site.engineer.get("{site.path}/{report}").status() == 200
    }
  })
}

test "no update makes a stored load's trip impossible" {
  with_server(() => {
    (site, at) = lay_out()
    expect site.haul(Trip { from: at.clay_cut, to: at.clay_pile }).status() == 201
    expect not is_stored("update load set from_area_id = {at.sand_cut}")
    expect not is_stored("update load set to_area_id = {at.sand_cut}")
    expect not is_stored("update area set kind = 'supplier' where id = {at.clay_pile}")
    expect not is_stored("update area set material_id = 2 where id = {at.clay_cut}")

    // As a pile of sand, its clay could go on to the core.
    expect not is_stored("update area set material_id = 2 where id = {at.clay_pile}")

    // A voided load holds nothing back, but then it can't be brought to life again.
    expect site.hauler.post("{site.path}/loads/1/void", "").status() == 204
    expect is_stored("update area set material_id = 2 where id = {at.clay_pile}")
    expect not is_stored("update load set voided_at = null")
  })
}

test "the database refuses a hauler's ticket a second time, in either case" {
  with_server(() => {
    (_, at) = lay_out()
    expect is_stored(new_load("T1", at.clay_cut, at.bank))
    expect not is_stored(new_load(each("T1", "t1"), at.sand_cut, at.core))
  })
}

test "the database keeps bans and prices to their kinds of area, and a fee from a forbidden type" {
  with_server(() => {
    (site, at) = lay_out()
    tip = site.add_area(TestArea.tip("tip").charging([("clay", 8)]))
    expect is_stored("update area set forbids = array['sand'] where id = {tip}")
    expect not is_stored("update area set forbids = array['sand', 'clay'] where id = {tip}")
    expect not is_stored("update area set price = 1 where id = {tip}")
    expect not is_stored("update area set fees = jsonb_build_object() where id = {at.bank}")
    expect not is_stored("update area set forbids = null where id = {at.bank}")
    expect not is_stored("update area set forbids = array['sand'] where id = {at.clay_pile}")
  })
}
