import keys
import tasks
import server/scenarios { kill, start }
import ./scene { Trip, join, lay_out, with_server }
import ./test_area { TestArea }

with scenarios
with Keys, KeyChecks = scene.fake_keys()

test "a hauler sees and voids their own loads, and the engineer everyone's" {
  with_server(() => {
    (site, at) = lay_out()
    rival = join(site.engineer, site.path, "rival", "hauler").client
    (path, body) = ("{site.path}/loads", Trip { from: at.clay_cut, to: at.bank }.body())
    expect site.hauler.post(path, body).status() == 201
    expect rival.post(path, body).status() == 201  // Each hauler has their own ticket book.
    expect site.engineer.post(path, body).status() == 403
    expect site.surveyor.post(path, body).status() == 403

    expect site.engineer.get(path).int_at("items.size") == 2
    expect site.engineer.get("{path}?area_id={at.bank}&ticket=t1").int_at("items.size") == 2
    expect site.engineer.get("{path}?area_id={at.core}").int_at("items.size") == 0
    expect site.engineer.get("{path}?ticket=t2").int_at("items.size") == 0
    expect rival.get(path).int_at("items.size") == 1
    expect site.surveyor.get(path).status() == 403

    expect rival.post("{path}/1/void", "").status() == 404
    expect site.surveyor.post("{path}/1/void", "").status() == 403
    expect site.hauler.post("{path}/1/void", "").status() == 204
    expect site.engineer.post("{path}/2/void", "").status() == 204
    expect rival.get(path).text_at("items.0.voided_at").starts_with("2027-03-01")
  })
}

test "a ticket counts once, however it's sent, until it's voided" {
  with_server(() => {
    (site, at) = lay_out()
    trip = Trip { from: at.clay_cut, to: at.bank }
    expect tasks.map_index(3, _ => site.haul(trip).status()).sorted() == [201, 409, 409]
    expect site.haul(Trip { ..trip, ticket: "t1" }).text_at("code") == "duplicate_ticket"
    expect site.haul(Trip { ..trip, ticket: "T1 " }).status() == 400
    expect site.hauler.post("{site.path}/loads/1/void", "").status() == 204
    expect site.haul(trip).status() == 201
  })
}

test "a retry gets the first answer, even after a lost reply and a restart" {
  with_server(() => {
    (site, at) = lay_out()
    hauler = site.hauler.with_header("idempotency-key", "k")
    (path, body) = ("{site.path}/loads", Trip { from: at.clay_cut, to: at.bank }.body())
    _ = simulate(only: [:lost_reply], () => hauler.post(path, body))
    kill()
    start([])
    expect hauler.post(path, body).status() == 201
    expect site.engineer.get(path).int_at("items.size") == 1
  })
}

test "an impossible load is refused" {
  with_server(() => {
    (site, at) = lay_out()
    (_, elsewhere) = lay_out("Dam")
    trip = Trip { from: at.clay_cut, to: at.bank }
    for wrong in [
      Trip { ..trip, loose: 0 },
      Trip { ..trip, loose: 1000.01 },
      Trip { ..trip, arrived_at: "2027-02-01T07:59:59Z" },
      Trip { ..trip, arrived_at: "2027-03-01T10:00:00Z" },
      Trip { ..trip, left_at: "0000-02-01T08:00:00Z" },
      Trip { ..trip, to: elsewhere.bank },
    ] {
      expect site.haul(wrong).status() == 400
    }

    expect site.haul(Trip { from: at.bank, to: at.core }).text_at("code") == "not_a_source"
    expect site.haul(Trip { from: at.sand_cut, to: at.clay_pile }).text_at("code")
      == "mixed_stockpile"
  })
}

test "a fill gets none of a type that it forbids, even through a stockpile" {
  with_server(() => {
    (site, at) = lay_out()
    expect site.haul(Trip { from: at.clay_cut, to: at.clay_pile }).status() == 201
    for from in [at.clay_cut, at.clay_pile] {
      expect site.haul(Trip { ticket: "T2", from, to: at.core }).text_at("code") == "forbidden_soil"
    }
  })
}

const bank_without_clay = TestArea.fill("Bank", 900).forbidding(["clay"])

test "no revision makes a recorded load forbidden, or removes its area" {
  with_server(() => {
    (site, at) = lay_out()
    expect site.haul(Trip { from: at.clay_cut, to: at.bank }).status() == 201
    expect site.haul(Trip { ticket: "T2", from: at.sand_cut, to: at.core }).status() == 201
    expect site.put_area(at.bank, bank_without_clay).status() == 409
    expect site.engineer.put("{site.path}/materials/2", `{"name":"sand","soil_type":"clay"}`)
        .status()
      == 409
    expect site.engineer.delete("{site.path}/areas/{at.bank}").status() == 409

    expect site.hauler.post("{site.path}/loads/1/void", "").status() == 204
    expect site.put_area(at.bank, bank_without_clay).status() == 200
  })
}

test "a tip gets none of a type that it forbids, and no revision makes its loads forbidden" {
  with_server(() => {
    (site, at) = lay_out()
    tip = site.add_area(TestArea.tip("Tip").forbidding(["clay"]))
    expect site.hauler.get("{site.path}/areas").json_at("items.5.forbids") == `["clay"]`
    for from in [at.clay_cut, at.clay_pile] {
      expect site.haul(Trip { from, to: tip }).text_at("code") == "forbidden_soil"
    }

    expect site.haul(Trip { from: at.sand_cut, to: tip }).status() == 201
    (path, body) = each(
      ("{site.path}/areas/{tip}", TestArea.tip("Tip").forbidding(["sand"]).body()),
      ("{site.path}/materials/2", `{"name":"sand","soil_type":"clay"}`),
    )
    expect site.engineer.put(path, body).text_at("code") == "forbidden_soil"
    expect site.hauler.post("{site.path}/loads/1/void", "").status() == 204
    expect site.engineer.put(path, body).status() == 200
  })
}

test "when a load races a ban on its soil, just one of them wins" {
  with_server(() => {
    (site, at) = lay_out()
    (to, banned) = if each(false, true) {
      (site.add_area(TestArea.tip("Tip")), TestArea.tip("Tip").forbidding(["clay"]))
    } else {
      (at.bank, bank_without_clay)
    }

    ban = each(0, 1)
    statuses = tasks.map_index(2, i => {
      reply = if i == ban {
        site.put_area(to, banned)
      } else {
        site.haul(Trip { from: at.clay_cut, to })
      }

      reply.status()
    })

    expect statuses.count(status => status == 409) == 1
      and statuses.count(status => status < 300) == 1
  })
}
