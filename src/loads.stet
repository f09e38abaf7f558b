// Haulers record truckloads. A wrong one is voided and entered again, so the record of it stays.
import error
import format { Flat }
import json { Json }
import sql { Row }
import server/db { Page, Tx }
import server/http { Created }
import server/row
import server/row_ids { Id }
import server/verbs { Verbs }
import ./access { Loads, Member }
import ./areas
import ./earth/layout { Area, Refusal }
import ./earth/load_cost { Cost }
import ./earth/prices { Rate }
import ./earth/soil { LoadVolume }
import ./haul_rate
import ./inputs { Paging }

const max_loads = 1_000_000

pub fn add_routes(edit router: http.Router<Text>) {
  router.query("GET /sites/:site/loads", list_loads)
  router.change("POST /sites/:site/loads", add_load)
  router.change("POST /sites/:site/loads/:id/void", void_load)
}

// Visible ASCII only, so that a stray space can't make one ticket look like two.
type Ticket = Text
  where 1 <= it.size <= 64 and it.bytes.all(c => c is '!'..='~'),
    "must have 1 to 64 letters, digits or punctuation marks, and no spaces"

data NewLoad is Json, Row {
  ticket: Ticket,
  from_area_id: Int,
  to_area_id: Int,
  loose_m3: LoadVolume,
  left_at: Moment,
  arrived_at: Moment,
}

data StoredLoad is Json, Row {
  id: Id<Loads>,
  hauler_id: Int,
  ticket: Text,
  from_area_id: Int,
  to_area_id: Int,
  loose_m3: LoadVolume,
  left_at: Moment,
  arrived_at: Moment,
  voided_at: Moment?,
}

// What's added to the stored load goes by its areas and the prices as they are now.
data LoadView is Json { load: Flat<StoredLoad>, distance_m: Int, cost: Cost?? = none }

// With no `rate`, the cost is left out.
fn StoredLoad.view(self, from: Area, to: Area, rate: Rate?) -> LoadView {
  figures = load_cost.figures(@loose_m3, from, to, is_voided: @voided_at is not none, rate)
  LoadView { load: Flat(self), distance_m: figures.distance_m, cost: figures.cost }
}

type SoughtTicket = Text where not it.is_empty(), "can't be empty"

data Filter { area_id: Int? = none, ticket: SoughtTicket? = none }

// Without this option, `?ticket=` would be read as no filter, and would list everything.
Filter is http.Query { null_is_none = false }

fn list_loads(
  member: Member,
  edit tx: Tx,
  request: http.Request,
  filter: Filter,
  paging: Paging,
) -> Page<LoadView> {
  claim if succeeds and not access.sees_prices(member) {
    every load in result.items { load.cost is none }
  }

  inputs.check_filtered_query<Filter>(request)
  var rows = access.visible_loads(member)
  if filter.area_id is some(id) {
    rows = rows.where("from_area_id = {id} or to_area_id = {id}")
  }

  if filter.ticket is some(ticket) { rows = rows.where("lower(ticket) = lower({ticket})") }
  page = tx.page<StoredLoad>(rows, "id", paging.page())
  by_id = Map.of(areas.all(edit tx, member), area => (area.id, area))
  rate = if access.sees_prices(member) { haul_rate.find(edit tx, member) } else { none }
  items = page.items.map(load => load.view(by_id[load.from_area_id], by_id[load.to_area_id], rate))
  Page { items, next: page.next }
}

table explanation(refusal: Refusal) -> Literal {
  :same_area         => "A load has to go from one area to another."
  :not_a_source      => "Soil doesn't leave a fill or a tip."
  :not_a_destination => "Soil doesn't go to an excavation or a supplier."
  :forbidden_soil    => "That fill or tip forbids this type of soil."
  :mixed_stockpile   => "That stockpile holds another material."
}

fn add_load(member: Member, edit tx: Tx, new: NewLoad) -> Created<LoadView> {
  // Only haulers enter loads, and a cost would tell them the prices.
  claim if succeeds { result.value.cost is none }

  loads = access.own_loads(member)
  inputs.check_past("left_at", new.left_at)
  inputs.check_past("arrived_at", new.arrived_at)
  if new.arrived_at < new.left_at {
    fail error.bad_request("A load can't arrive before it leaves.")
  }

  from = areas.find(edit tx, member, new.from_area_id) else fail areas.unknown()
  to = areas.find(edit tx, member, new.to_area_id) else fail areas.unknown()
  if layout.trip_refusal(from, to) is some(refusal) {
    fail error.conflict("{explanation(refusal)}", code: "{refusal}")
  }

  same_ticket = loads.where("lower(ticket) = lower({new.ticket}) and voided_at is null")
  if tx.one<Int>("select id from {same_ticket}") is some(id) {
    fail error.conflict("That ticket is already load {id}.", code: "duplicate_ticket")
  }

  if row.required(tx.execute_one<Int>(access.count_new_load(member))) > max_loads {
    fail error.conflict("A site can have {max_loads} loads.", code: "site_full")
  }

  added = row.required(tx.execute_one<StoredLoad>("""
    insert into {loads} (ticket, from_area_id, to_area_id, loose_m3, left_at, arrived_at)
    values ({new.ticket}, {new.from_area_id}, {new.to_area_id}, {new.loose_m3}, {new.left_at}, {new.arrived_at})
    returning *
    """))
  Created(added.view(from, to, rate: none))
}

fn void_load(member: Member, edit tx: Tx, id: Int) { tx.must_change(access.void_load(member, id)) }
