import keys
import tasks
import server/db { Db }
import server/scenarios
import server/test_db
import ./scene { lay_out, with_server }

with scenarios
with Keys, KeyChecks = scene.fake_keys()

// Takes the site from one state to the other, and back, each time in one commit. It changes a row
// in each of a report's reads. A request takes too many turns to fit between two of those, so
// test/busy_reports.py does the same through the routes.
fn switch_state() {
  db.transaction(tx => tx.execute("""
    with
      loads as (update load set voided_at = case when voided_at is null then now() end
        where id in (1, {loads_per_read + 2})),
      surveys as (update survey set voided_at = case when voided_at is null then now() end),
      sites as (update site set haul_rate = 3 - haul_rate),
      areas as (update area set design_m3 = 5000 - design_m3 where kind = 'excavation')
    update material set swell = 2.5 - swell
    """))
}

test "a report that takes several reads shows the site as it was at one moment" {
  with_server(() => {
    (site, at) = lay_out()
    expect site.survey(at.bank, "2027-01-01T12:00:00Z", 50).status() == 201
    site.set_rate(1)
    with db.Pool = db.new_pool(), Db = test_db.of_scene() {
      db.transaction(tx => tx.execute("""
        insert into load (site_id, hauler_id, ticket, from_area_id, to_area_id, loose_m3, left_at, arrived_at)
        select 1, 3, 'T' || n, {at.clay_cut}, {at.bank}, 0.1, now(), now()
        from generate_series(0, {loads_per_read + 1}) n
        """))
      expect site.engineer.get("{site.path}/totals").int_at("loads") == loads_per_read + 2

      path = "{site.path}/{each("totals", "progress", "forecast")}"
      before = site.engineer.get(path).body
      switch_state()
      after = site.engineer.get(path).body
      expect before != after

      (reports, _) = tasks.all(
        () => List.filled_by(6, _ => site.engineer.get(path).body),
        () => {
          for _ in 0..60 { switch_state() }
        },
      )
      expect reports.filter(report => report != before and report != after) == []
      expect reports.has(before) and reports.has(after)  // So the two tasks did overlap.
    }
  })
}
