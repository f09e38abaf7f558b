import server/scenarios
import ./scene { add_account, admin, with_server }

with scenarios
with Keys, KeyChecks = scene.fake_keys()

test "only staff hand out tokens, and a new token ends the last one" {
  with_server(() => {
    ann = add_account("ann").client
    expect ann.post("/accounts/2/token", "").status() == 403
    expect admin().post("/accounts/2/token", "").status() == 201
    expect ann.post("/accounts/2/token", "").status() == 401
  })
}
