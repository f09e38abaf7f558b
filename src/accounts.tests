import keys
import server/db { Schema }
import server/scenarios
import server/test_db
import ./database
import ./main as server
import ./scene { admin, with_server, with_token }

with scenarios
with Keys, KeyChecks = scene.fake_keys()

test "nobody is given a token for the admin" {
  with_server(() => {
    sam = scene.add_account("Sam", "staff").client
    for staff in [sam, admin()] {
      refusal = staff.post("/accounts/1/token", "")
      expect refusal.status() == 409 and refusal.text_at("code") == "admin_token"
    }

    expect scene.add_account("Ann").client.post("/accounts/1/token", "").status() == 403
  })
}

test "a token that an older release gave for the admin is refused, and the others still work" {
  older = database.Migrations.steps[..11]
  given: [Sql] = [
    "update account set token_hash = sha256('for the admin') where id = 1",
    "insert into account (name, role, token_hash) values ('Sam', 'staff', sha256('for Sam'))",
  ]
  test_db.run(server.main, older, inserts: given, () => {
    clients = [with_token("Sam", "for Sam"), with_token("leaver", "for the admin"), admin()]
    expect clients.map(who => who.post("/accounts", `{"name":"Al","role":"staff"}`).status())
      == [201, 401, 201]
  })
}
