// The engineer lays out a site's areas.
import error
import format { Flat }
import json { Json }
import sql { Row }
import server/db { Page, Tx }
import server/http { Created }
import server/row
import server/row_ids { Id }
import server/verbs { Verbs }
import ./access { Areas, Member }
import ./earth/layout { Area, AreaVolume, Coordinate, Offer, Purpose, Soil }
import ./earth/prices { Fees, Price }
import ./earth/soil { SoilType }
import ./inputs { Name, Paging }
import ./refusals

const max_areas = 500

pub fn add_routes(edit router: http.Router<Text>) {
  router.query("GET /sites/:site/areas", list_areas)
  router.change("POST /sites/:site/areas", add_area)
  router.change("PUT /sites/:site/areas/:id", replace_area)
  router.change("DELETE /sites/:site/areas/:id", remove_area)
}

type Use = needed | optional | refused

fn Use.allows(self, is_sent: Bool) -> Bool {
  match self {
    :needed => is_sent
    :optional => true
    :refused => not is_sent
  }
}

// Which fields each kind of area has. `offer` is `price` and `stock_m3`.
table Kind   | material: Use | design: Use | forbids: Use | fees: Use | offer: Use {
  excavation | :needed       | :needed     | :refused     | :refused  | :refused
  stockpile  | :needed       | :refused    | :refused     | :refused  | :refused
  fill       | :refused      | :needed     | :needed      | :refused  | :refused
  supplier   | :needed       | :refused    | :refused     | :refused  | :optional
  tip        | :refused      | :refused    | :optional    | :optional | :refused
}

Kind is Json
Kind is Row

// By the type's name, since JSON only has an object for a Map whose keys are text.
type NamedFees = Map<Text, Price>

// Returns none if a name isn't a soil type's.
fn by_type(named: NamedFees) -> Fees? {
  var fees = Fees()
  for name, fee in named { fees[try SoilType.from_name(name)] = fee }
  fees
}

// An area as it's sent and stored. A fill has to say what it forbids, even if that's nothing, so
// that a forgotten field doesn't let everything in.
data Description is Json, Row {
  name: Name,
  kind: Kind,
  x: Coordinate,
  y: Coordinate,
  material_id: Int? = none,
  design_m3: AreaVolume? = none,
  forbids: List<SoilType>? = none,
  fees: json.AsText<NamedFees>? = none,
  price: Price? = none,
  stock_m3: AreaVolume? = none,
}

fn Description.check_fields(self) {
  if not @kind.material.allows(@material_id is not none) {
    fail error.bad_request(
      "material_id is needed for an excavation, a stockpile or a supplier, and only those."
    )
  }

  if not @kind.design.allows(@design_m3 is not none) {
    fail error.bad_request("design_m3 is needed for an excavation or a fill, and only those.")
  }

  if not @kind.forbids.allows(@forbids is not none) {
    fail error.bad_request("forbids is needed for a fill, and is only for a fill or a tip.")
  }

  // The plan searches this list for every source, so it has to stay short.
  if @forbids is some(types) and Set.of(types).size < types.size {
    fail error.bad_request("forbids names a type twice.")
  }

  if not @kind.fees.allows(@fees is not none) { fail error.bad_request("fees is only for a tip.") }
  if @fees is some(fees) {
    if by_type(fees.value) is none {
      fail error.bad_request("fees names an unknown type of soil.")
    }

    if @forbids is some(types) and types.any(soil_type => fees.value.has(soil_type.name)) {
      fail error.bad_request("A tip can't have a fee for a type that it forbids.")
    }
  }

  if not @kind.offer.allows(@price is not none or @stock_m3 is not none) {
    fail error.bad_request("price and stock_m3 are only for a supplier.")
  }
}

data AreaView is Json, Row { id: Id<Areas>, description: Flat<Description> }

fn AreaView.without_prices(self) -> AreaView {
  shown = Description { ..@description.value, fees: none, price: none, stock_m3: none }
  AreaView { id: @id, description: Flat(shown) }
}

fn list_areas(
  member: Member,
  edit tx: Tx,
  request: http.Request,
  paging: Paging,
) -> Page<AreaView> {
  inputs.check_list_query(request)
  page = tx.page<AreaView>(access.areas(member), "id", paging.page())
  if access.sees_prices(member) { return page }
  Page { ..page, items: page.items.map(area => area.without_prices()) }
}

fn add_area(member: Member, edit tx: Tx, new: Description) -> Created<AreaView> {
  areas = access.areas_to_change(member)
  new.check_fields()
  if new.material_id is some(id)
      and tx.one<Int>("select id from {access.materials(member)} where id = {id}") is none {
    fail error.bad_request("This site has no such material.", code: "unknown_material")
  }

  if row.required(tx.one<Int>("select count(*) from {areas}")) >= max_areas {
    fail error.conflict("A site can have {max_areas} areas.", code: "site_full")
  }

  if tx.one<Int>("select id from {areas} where name = {new.name}") is not none {
    fail refusals.name_taken("area")
  }

  tx.insert(areas, new)
  Created(row.required(tx.one<AreaView>("select * from {areas} where name = {new.name}")))
}

// Loads take their meaning from the kinds and materials of their areas, so those never change.
fn replace_area(member: Member, edit tx: Tx, id: Int, new: Description) -> AreaView {
  areas = access.areas_to_change(member)
  before = error.found(tx.find<AreaView>(areas, id))
  was = before.description.value
  new.check_fields()
  if new.kind != was.kind or new.material_id != was.material_id {
    fail error.conflict("An area's kind and material can't be changed.", code: "fixed_field")
  }

  if new.forbids is none and was.forbids is some([_, ..]) {
    fail error.bad_request("forbids is needed for a tip that has a ban. Send [] to lift it.")
  }

  after = AreaView { id: before.id, description: Flat(new) }
  tx.save(areas, before, after)
  after
}

fn remove_area(member: Member, edit tx: Tx, id: Int) {
  tx.must_change("delete from {access.areas_to_change(member)} where id = {id}")
}

// ## For other modules

data StoredArea is Row { id: Int, description: Description, soil_type: SoilType? }

fn stored_areas(member: Member) -> sql.Rows<StoredArea> {
  """
    select area.id, area.name, kind, x, y, material_id, design_m3, forbids, fees, price, stock_m3,
      soil_type
    from {access.areas(member)} left join {access.materials(member)} on material.id = material_id
    """
}

// The table's checks give each kind the columns that it needs.
fn StoredArea.area(self) -> Area {
  purpose = @purpose() else panic("an area lacks a column of its kind")
  Area { id: @id, x: @description.x, y: @description.y, purpose }
}

fn StoredArea.purpose(self) -> Purpose? {
  match @description.kind {
    :excavation => :excavation(try @soil(), try @description.design_m3)
    :stockpile => :stockpile(try @soil())
    :fill => :fill(try @description.forbids, try @description.design_m3)
    :supplier =>
      :supplier(try @soil(), Offer { price: @description.price, stock: @description.stock_m3 })
    :tip => :tip(@description.forbids else [], try by_type(@description.fees?.value else Map()))
  }
}

fn StoredArea.soil(self) -> Soil? {
  Soil { material_id: try @description.material_id, soil_type: try @soil_type }
}

pub fn find(edit tx: Tx, member: Member, id: Int) -> Area? {
  tx.find<StoredArea>(stored_areas(member), id).map(stored => stored.area())
}

pub fn all(edit tx: Tx, member: Member) -> List<Area> {
  tx.all<StoredArea>("select * from {stored_areas(member)} order by id")
    .map(stored => stored.area())
}

// For an area that's named in a request's body.
pub fn unknown() -> error.Error {
  error.bad_request("This site has no such area.", code: "unknown_area")
}
