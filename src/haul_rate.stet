// The engineer says what hauling costs on a site. Its forecast is priced from then on.
import json { Json }
import server/db { Tx }
import server/http
import server/row
import server/verbs { Verbs }
import ./access { Member }
import ./earth/prices { Rate }
import ./inputs

pub fn add_routes(edit router: http.Router<Text>) {
  router.query("GET /sites/:site/haul-rate", show_rate)
  router.change("PUT /sites/:site/haul-rate", set_rate)
}

data RateView { per_m3_km: Rate? }
RateView is Json { writes_null = true }

fn show_rate(member: Member, edit tx: Tx, request: http.Request) -> RateView {
  inputs.check_no_query(request)
  RateView { per_m3_km: find(edit tx, member) }
}

data NewRate is Json { per_m3_km: Rate }

fn set_rate(member: Member, edit tx: Tx, new: NewRate) -> RateView {
  tx.must_change(access.set_haul_rate(member, new.per_m3_km))
  RateView { per_m3_km: new.per_m3_km }
}

pub fn find(edit tx: Tx, member: Member) -> Rate? {
  row.required(tx.one<Rate?>(access.haul_rate(member)))
}
