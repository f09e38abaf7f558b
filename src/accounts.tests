import keys
import server/db { Schema }
import server/scenarios { anonymous, start }
import server/test_db
import ./database
import ./main as server
import ./scene { admin, with_server, with_token }

with scenarios
with Keys, KeyChecks = scene.fake_keys()

test "only staff list the accounts, a page at a time, with nothing of their tokens" {
  with_server(() => {
    (sam, ann) = (scene.add_account("Sam", "staff").client, scene.add_account("Ann").client)
    for staff in [sam, admin()] {
      first = staff.get("/accounts?limit=2")
      expect first.json_at("items")
        == `[{"id":1,"name":"admin","role":"staff"},{"id":2,"name":"Sam","role":"staff"}]`
      expect staff.get("/accounts?limit=2&after={first.text_at("next")}").body
        == `{"items":[{"id":3,"name":"Ann","role":"member"}]}`
    }

    expect ann.get("/accounts").status() == 403
    expect anonymous().get("/accounts").status() == 401
  })
}

test "only staff hand out tokens, and a new token ends the last one" {
  with_server(() => {
    ann = scene.add_account("ann").client
    expect ann.post("/accounts/2/token", "").status() == 403
    expect admin().post("/accounts/2/token", "").status() == 201
    expect ann.post("/accounts/2/token", "").status() == 401
  })
}

test "nobody is given a token for the admin" {
  with_server(() => {
    sam = scene.add_account("Sam", "staff").client
    for staff in [sam, admin()] {
      refusal = staff.post("/accounts/1/token", "")
      expect refusal.status() == 409 and refusal.text_at("code") == "admin_token"
    }

    expect scene.add_account("Ann").client.post("/accounts/1/token", "").status() == 403
  })
}

test "a token that an older release gave for the admin is refused, and the others still work" {
  older = database.Migrations.steps[..11]
  given: [Sql] = [
    "update account set token_hash = sha256('for the admin') where id = 1",
    "insert into account (name, role, token_hash) values ('Sam', 'staff', sha256('for Sam'))",
  ]
  test_db.run(server.main, older, inserts: given, () => {
    clients = [with_token("Sam", "for Sam"), with_token("leaver", "for the admin"), admin()]
    expect clients.map(who => who.post("/accounts", `{"name":"Al","role":"staff"}`).status())
      == [201, 401, 201]
  })
}

type AccountId = Int where 1 <= it <= 4

// Sam is account 2, and may take anyone's token before leaving.
test "once ADMIN_TOKEN and the other accounts' tokens are replaced, no earlier one works" (
  taken: [AccountId; 4],
) {
  with_server(() => {
    var sam = scene.add_account("Sam", "staff").client
    var earlier = [
      admin(),
      sam,
      scene.add_account("Pat", "staff").client,
      scene.add_account("Ann").client,
    ].list()
    for id in taken {
      reply = sam.post("/accounts/{id}/token", "")
      if reply.status() != 201 { continue }
      holder = with_token("Sam as {id}", reply.text_at("token"))
      earlier.push(holder)
      if id == 2 { sam = holder }
    }

    new_token = "the admin's next token for tests"
    Keys.put("ADMIN_TOKEN", new_token.bytes)
    start([])
    for id in 2..=4 {
      expect with_token("admin", new_token).post("/accounts/{id}/token", "").status() == 201
    }

    for holder in earlier { expect holder.get("/sites").status() == 401 }
  })
}
