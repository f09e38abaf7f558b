import server/access_test { Customer }
import server/request_search
import server/scenarios
import server/test_db
import ./scene { TestSite, Trip, join, lay_out, noon, with_server }
import ./test_area { TestArea }

with scenarios
with Keys, KeyChecks = scene.fake_keys()

// A site that has one of everything but a tip and a supplier.
fn busy_site(name: Str) -> TestSite {
  (site, at) = lay_out(name)
  _ = site.haul(Trip { ticket: "{name}-1", from: at.clay_cut, to: at.clay_pile })
  _ = site.haul(Trip { ticket: "{name}-2", from: at.clay_pile, to: at.bank })
  _ = site.survey(at.clay_cut, noon, 10)
  _ = site.survey(at.bank, noon, 9)
  site.set_rate(0.5)
  site.revise(at.bank, TestArea.fill("{name} bank", 950).forbidding(["peat"]))
  site
}

fn trading_site(name: Str) -> TestSite {
  site = busy_site(name)
  gravel = site.add_material("gravel")
  _ = site.add_area(TestArea.tip("{name} tip").forbidding(["peat"]).charging([("clay", 8)]))
  _ = site.add_area(TestArea.supplier("{name} pit", gravel, price: 4, stock_m3: 100))
  site
}

fn as_customer(site: TestSite) -> Customer {
  id = site.path.trim_prefix("/sites/")
  field_crew = [site.hauler, site.surveyor]
  Customer {
    people: [site.engineer, site.hauler, site.surveyor],
    never_changes: [
      (field_crew, "select haul_rate from site where id = {id}"),
      (field_crew, "select * from member where site_id = {id}"),
      (field_crew, "select * from material where site_id = {id}"),
      (field_crew, "select * from area where site_id = {id}"),
      ([site.hauler], "select * from survey where site_id = {id}"),
      ([site.surveyor], "select * from load where site_id = {id}"),
    ],
    refused: field_crew.map(who => (who, "/sites/:site/haul-rate")),
    never_sees: [([site.surveyor], "select ticket from load")],
  }
}

const hiring: Str = "PUT /sites/:site/members/:account_id"

// This finds each route by itself, including any that's added later.
test "each route keeps sites apart, and members to their jobs" {
  set_time_limit(10m)
  exceptions: List<access_test.Exception> = [
    :untested("/accounts/*"),  // Only staff can call these.
    :untested("POST /sites"),
    :shared_input(hiring, "account_id"),  // Anyone can be hired.
  ]
  access_test.run(
    with_server,
    name => as_customer(trading_site(name)),
    exceptions,
    read_rows: test_db.rows,
  )
}

fn set_up_leaver(name: Str) -> Customer {
  site = busy_site(name)
  spare = join(site.engineer, site.path, "{name} spare", "engineer")
  removal = site.engineer.new_request("DELETE", "{site.path}/members/{spare.id}", "")
  Customer {
    people: [site.engineer, site.hauler, site.surveyor],
    leavers: [(spare.client, removal)],
  }
}

// Hiring is left out, since the test would have the engineer hire the leaver again. sites.tests has
// a leaver try that route.
test "someone who has left a site can use none of it" {
  set_time_limit(10m)
  access_test.run(with_server, set_up_leaver, [
    :untested("/accounts/*"),
    :untested("POST /sites"),
    :untested(hiring),
  ])
}

// With `trading_site`, this takes half as long again, and it's most of the gate's time.
test "no run of requests gets a 500" (seed: request_search.Seed) {
  set_time_limit(10m)
  request_search.run(
    with_server,
    seed,
    name => as_customer(busy_site(name)),
    except: ["/accounts/*", "POST /sites"],
    requests: 250,
  )
}
