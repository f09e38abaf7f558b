import keys
import tasks
import server/scenarios { anonymous }
import ./scene { add_account, admin, join, open_site, with_server }

with scenarios
with Keys, keys.KeyChecks = scene.fake_keys()

test "only staff open a site, and only its members see it" {
  with_server(() => {
    (ann, bo) = (add_account("ann").client, add_account("bo").client)
    body = `{"name":"Bypass","engineer_id":2}`
    expect anonymous().post("/sites", body).status() == 401
    expect ann.post("/sites", body).status() == 403
    expect admin().post("/sites", body).body == `{"id":1,"name":"Bypass"}`
    expect ann.get("/sites").json_at("items") == `[{"id":1,"name":"Bypass"}]`
    expect ann.get("/sites/1/members").json_at("items") == `[{"account_id":2,"job":"engineer"}]`
    expect bo.get("/sites").int_at("items.size") == 0
    expect bo.get("/sites/1/members").status() == 404
  })
}

test "only an engineer changes who works on the site" {
  with_server(() => {
    site = open_site()
    cy = join(site.engineer, site.path, "cy", "hauler")
    seat = "{site.path}/members/{cy.id}"
    for other in [site.hauler, site.surveyor, cy.client] {
      expect other.put(seat, `{"job":"engineer"}`).status() == 403
      expect other.delete(seat).status() == 403
    }

    expect site.engineer.put(seat, `{"job":"engineer"}`).status() == 200
    expect cy.client.get("{site.path}/members").int_at("items.size") == 4
    expect site.engineer.delete(seat).status() == 204
    expect cy.client.get("{site.path}/members").status() == 404
    expect cy.client.put(seat, `{"job":"engineer"}`).status() == 404
  })
}

test "a site keeps an engineer, even if two remove each other at once" {
  with_server(() => {
    site = open_site()
    expect site.engineer.delete("{site.path}/members/2").status() == 409
    expect site.engineer.put("{site.path}/members/2", `{"job":"hauler"}`).status() == 409

    cy = join(site.engineer, site.path, "cy", "engineer")
    removals = [(site.engineer, cy.id), (cy.client, 2)]
    statuses = tasks.map_index(2, i => {
      removals[i].0.delete("{site.path}/members/{removals[i].1}").status()
    })

    expect statuses.sorted() == [204, 404]
  })
}
