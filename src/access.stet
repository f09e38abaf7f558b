// Who is calling, and which rows they may reach. A statement takes each table from one of these
// functions, and the library adds the owner's condition, so a handler can't forget it.

import error
import json { Json }
import keys
import sql { Row }
import server/auth
import server/db { Tx }
import server/http { SignedIn, Staff }
import server/owned
import server/row
import server/row_ids
import server/tables
import server/verbs
import ./earth/prices { Rate }

// ## Callers

// In order of rank, since the library knows a role by its number.
pub type Role = member | staff
pub Role is Json
pub Role is Row

// The first migration adds this account, which is staff.
pub const admin_id = 1

data TokenOwner is Row { id: Int, role: Role }

// The admin's token is a setting. Every other is stored, as its hash.
pub fn sign_in(request: http.SignInRequest, admin_token: keys.Key) -> auth.SignIn<Text> {
  // Only the admin's token signs in as the admin, whatever is stored.
  claim if result is :known(caller) and caller.caller_id == "{admin_id}" {
    auth.verify_key(given: request.bearer(), k: admin_token) returned some(_)
  }

  proof = auth.verify_key("ADMIN_TOKEN", request.bearer(), admin_token) catch e {
    return auth.key_unavailable(e)
  }

  if proof is not none {
    return auth.by_proof_lookup(proof, _ => :found("{admin_id}", Int(Role.staff)))
  }

  auth.by_hash(request.bearer(), hash => {
    owner = Accounts.whole().find_by_token<TokenOwner>("token_hash", hash) else return :unknown
    if owner.id == admin_id { return :unknown }  // An older release may have stored one.
    :found("{owner.id}", Int(owner.role))
  })
}

// What an account does on one site.
pub type Job = engineer | hauler | surveyor
pub Job is Json
pub Job is Row

data Membership is Row { job: Job }

// Someone who works on the site in the path. Anyone else gets 404. In a change, letting them in
// also locks the site, so its writes take turns, and what one has read stays true until it commits.
pub check Member { site: owned.TenantOf<OneSite>, me: auth.Owner, job: Job }

data InSite { site: Int }

pub Member is verbs.Caller<Text> {
  checks = ["member"]
  fn admit(take by: SignedIn<Text>, given: InSite, edit tx: Tx) -> Member {
    (site, membership) = Members.admit_in(edit tx, by.owner(), "{given.site}")
    Member { site, me: by.owner(), job: membership.job }
  }
}

fn Member.must_be(self, job: Job) {
  if @job != job { fail error.forbidden() }
}

// ## Tables
// Each has a line that says whose its rows are.

pub type Accounts {}

Accounts is tables.OfMember {
  name = "account"
  member_column = "id"
}

pub fn accounts_for_staff(staff: Staff<Text>) -> sql.Writable<Accounts, sql.Everyone> {
  Accounts.whole().for_staff(staff)
}

pub type OneSite {}
pub OneSite is auth.TenantKind { name = "site" }

pub type Sites {}

Sites is tables.OfTenant {
  Tenant = OneSite
  name = "site"
  tenant_column = "id"
}

pub Sites is row_ids.Table {
  Key = Int
  fn column() -> row_ids.Column { Sites.whole().ids_in("id") }
}

pub fn add_site(edit tx: Tx, _: Staff<Text>, name: Str, engineer_id: Int) -> Int {
  site = Sites.add_tenant(edit tx, "name = {name}")
  tx.execute(
    "insert into {Members.writable(site)} (account_id, job) values ({engineer_id}, 'engineer')"
  )
  row.required(tx.one<Int>("select id from {Sites.readable(site)}"))
}

pub fn sites_of(caller: SignedIn<Text>) -> sql.Rows<Sites> {
  Sites.readable_in(Members.tenants_of(caller.owner()))
}

pub fn haul_rate(member: Member) -> sql.Statement<Rate?> {
  member.must_be(:engineer)
  "select haul_rate from {Sites.readable(member.site)}"
}

pub fn set_haul_rate(member: Member, rate: Rate) -> sql.Statement {
  member.must_be(:engineer)
  "update {Sites.writable(member.site)} set haul_rate = {rate}"
}

pub type Members {}

Members is tables.OfTenant {
  Tenant = OneSite
  name = "member"
  tenant_column = "site_id"
}

Members is tables.Admits {
  Row = Membership
  member_column = "account_id"
}

pub fn members(member: Member) -> sql.Rows<Members> {
  member.must_be(:engineer)
  Members.readable(member.site)
}

// An engineer can't change their own seat, so a site always has one.
pub fn members_to_change(member: Member, account_id: Int) -> sql.Writable<Members> {
  member.must_be(:engineer)
  if member.me.id == "{account_id}" {
    fail error.conflict("Another engineer has to change your job.", code: "own_seat")
  }

  Members.writable(member.site)
}

pub type Materials {}

Materials is tables.OfTenant {
  Tenant = OneSite
  name = "material"
  tenant_column = "site_id"
}

pub Materials is row_ids.Table {
  Key = Int
  fn column() -> row_ids.Column { Materials.whole().ids_in("id") }
}

pub fn materials(member: Member) -> sql.Rows<Materials> { Materials.readable(member.site) }

pub fn materials_to_change(member: Member) -> sql.Writable<Materials> {
  member.must_be(:engineer)
  Materials.writable(member.site)
}

pub type Areas {}

Areas is tables.OfTenant {
  Tenant = OneSite
  name = "area"
  tenant_column = "site_id"
  fixed = ["kind", "material_id"]
}

pub Areas is row_ids.Table {
  Key = Int
  fn column() -> row_ids.Column { Areas.whole().ids_in("id") }
}

pub fn areas(member: Member) -> sql.Rows<Areas> { Areas.readable(member.site) }

// An area's `fees`, `price` and `stock_m3`, and a load's `cost`, have to be left out of what anyone
// else is sent.
pub fn sees_prices(member: Member) -> Bool { member.job is :engineer }

pub fn areas_to_change(member: Member) -> sql.Writable<Areas> {
  member.must_be(:engineer)
  Areas.writable(member.site)
}

pub type Loads {}

Loads is tables.OfAuthor {
  Tenant = OneSite
  name = "load"
  tenant_column = "site_id"
  author_column = "hauler_id"
}

pub Loads is row_ids.Table {
  Key = Int
  fn column() -> row_ids.Column { Loads.whole().ids_in("id") }
}

pub fn own_loads(member: Member) -> sql.Writable<Loads> {
  member.must_be(:hauler)
  Loads.mine(member.site, member.me)
}

// Haulers may be rivals, so each sees only their own. A surveyor sees none, so that a survey stays
// an independent measurement.
pub fn visible_loads(member: Member) -> sql.Rows<Loads> {
  if member.job is :engineer { return Loads.readable(member.site) }
  own_loads(member).read_only()
}

pub fn void_load(member: Member, id: Int) -> sql.Statement {
  if member.job is :engineer {
    return "update {Loads.by_anyone(member.site)} set voided_at = coalesce(voided_at, now()) where id = {id}"
  }

  "update {own_loads(member)} set voided_at = coalesce(voided_at, now()) where id = {id}"
}

// Returns how many loads the site has had, with this one. Counting the rows would be too slow.
pub fn count_new_load(member: Member) -> sql.Statement<sql.Returning<Int>> {
  member.must_be(:hauler)
  "update {Sites.writable(member.site)} set load_count = load_count + 1 returning load_count"
}

pub type Surveys {}

Surveys is tables.OfAuthor {
  Tenant = OneSite
  name = "survey"
  tenant_column = "site_id"
  author_column = "surveyor_id"
}

pub Surveys is row_ids.Table {
  Key = Int
  fn column() -> row_ids.Column { Surveys.whole().ids_in("id") }
}

pub fn own_surveys(member: Member) -> sql.Writable<Surveys> {
  member.must_be(:surveyor)
  Surveys.mine(member.site, member.me)
}

pub fn surveys(member: Member) -> sql.Rows<Surveys> {
  if member.job is not :engineer { member.must_be(:surveyor) }
  Surveys.readable(member.site)
}

pub fn void_survey(member: Member, id: Int) -> sql.Statement {
  if member.job is :engineer {
    return "update {Surveys.by_anyone(member.site)} set voided_at = coalesce(voided_at, now()) where id = {id}"
  }

  "update {own_surveys(member)} set voided_at = coalesce(voided_at, now()) where id = {id}"
}

// For reports, which would be wrong if they had only some of the rows.
pub fn all_records(member: Member) -> (sql.Rows<Surveys>, sql.Rows<Loads>) {
  member.must_be(:engineer)
  (Surveys.readable(member.site), Loads.readable(member.site))
}
