// Staff open a site, and its engineers say who else works on it.
import json { Json }
import sql { Row }
import server/db { Page, Tx }
import server/http { Created, SignedIn, Staff }
import server/row_ids { Id }
import server/verbs { Verbs }
import ./access { Job, Member, Sites }
import ./inputs { Name, Paging }

pub fn add_routes(edit router: http.Router<Text>) {
  router.change("POST /sites", add_site)
  router.read("GET /sites", list_sites)
  router.query("GET /sites/:site/members", list_members)
  router.change("PUT /sites/:site/members/:account_id", set_member)
  router.change("DELETE /sites/:site/members/:account_id", remove_member)
}

data NewSite is Json { name: Name, engineer_id: Int }
data Site is Json, Row { id: Id<Sites>, name: Text }

fn add_site(staff: Staff<Text>, edit tx: Tx, new: NewSite) -> Created<Site> {
  id = access.add_site(edit tx, staff, new.name, new.engineer_id)
  Created(Site { id: Id<Sites>(id), name: new.name })
}

fn list_sites(caller: SignedIn<Text>, request: http.Request, paging: Paging) -> Page<Site> {
  inputs.check_list_query(request)
  db.page<Site>(access.sites_of(caller), "id", paging.page())
}

data Seat is Json, Row { account_id: Int, job: Job }

fn list_members(member: Member, edit tx: Tx, request: http.Request, paging: Paging) -> Page<Seat> {
  inputs.check_list_query(request)
  tx.page<Seat>(access.members(member), "account_id", paging.page())
}

data NewJob is Json { job: Job }

fn set_member(member: Member, edit tx: Tx, account_id: Int, new: NewJob) -> Seat {
  tx.execute("""
    insert into {access.members_to_change(member, account_id)} (account_id, job)
    values ({account_id}, {new.job})
    on conflict (site_id, account_id) do update set job = excluded.job
    """)
  Seat { account_id, job: new.job }
}

fn remove_member(member: Member, edit tx: Tx, account_id: Int) {
  members = access.members_to_change(member, account_id)
  tx.must_change("delete from {members} where account_id = {account_id}")
}
