// The engineer lists a site's materials, each with a first estimate of its factors.
import error
import json { Json }
import sql { Row }
import server/db { Page, Tx }
import server/http { Created }
import server/row
import server/row_ids { Id }
import server/verbs { Verbs }
import ./access { Materials, Member }
import ./earth/soil { Compaction, Factors, SoilType, Swell }
import ./inputs { Name, Paging }
import ./refusals

const max_materials = 50

pub fn add_routes(edit router: http.Router<Text>) {
  router.query("GET /sites/:site/materials", list_materials)
  router.change("POST /sites/:site/materials", add_material)
  router.change("PUT /sites/:site/materials/:id", replace_material)
}

pub data Material is Json, Row {
  id: Id<Materials>,
  name: Text,
  soil_type: SoilType,
  estimate: Factors,
}

fn list_materials(
  member: Member,
  edit tx: Tx,
  request: http.Request,
  paging: Paging,
) -> Page<Material> {
  inputs.check_list_query(request)
  tx.page<Material>(access.materials(member), "id", paging.page())
}

data NewMaterial is Json { name: Name, soil_type: SoilType, estimate: Factors? = none }

fn NewMaterial.factors(self) -> Factors {
  @estimate else Factors { swell: @soil_type.swell, compaction: @soil_type.compaction }
}

fn add_material(member: Member, edit tx: Tx, new: NewMaterial) -> Created<Material> {
  materials = access.materials_to_change(member)
  if row.required(tx.one<Int>("select count(*) from {materials}")) >= max_materials {
    fail error.conflict("A site can have {max_materials} materials.", code: "site_full")
  }

  factors = new.factors()
  Created(
    tx.execute_one<Material>("""
      insert into {materials} (name, soil_type, swell, compaction)
      values ({new.name}, {new.soil_type}, {factors.swell}, {factors.compaction})
      on conflict (site_id, name) do nothing returning *
      """)
      else fail refusals.name_taken("material")
  )
}

fn replace_material(member: Member, edit tx: Tx, id: Int, new: NewMaterial) -> Material {
  materials = access.materials_to_change(member)
  before = error.found(tx.find<Material>(materials, id))
  after = Material {
    id: before.id,
    name: new.name,
    soil_type: new.soil_type,
    estimate: new.factors(),
  }

  tx.save(materials, before, after)
  after
}
