// What the engineer reads. Each report is worked out from the site's records as they are now.
import json { Json }
import server/db { Tx }
import server/http
import server/verbs { Verbs }
import ./access { Member }
import ./earth/soil { Factors, Volume }
import ./records

pub fn add_routes(edit router: http.Router<Text>) {
  router.query("GET /sites/:site/totals", show_totals)
  router.query("GET /sites/:site/factors", show_factors)
}

data TotalsView is Json {
  loads: Int,
  hauled_m3: Volume,
  excavated_m3: Volume,
  bought_m3: Volume,
  stockpiled_m3: Volume,
  placed_m3: Volume,
  disposed_m3: Volume,
}

fn show_totals(member: Member, edit tx: Tx) -> TotalsView {
  totals = records.read_ledger(edit tx, member).totals
  TotalsView {
    loads: totals.load_count,
    hauled_m3: totals.hauled,
    excavated_m3: totals.excavated,
    bought_m3: totals.bought,
    stockpiled_m3: totals.stockpiled,
    placed_m3: totals.placed,
    disposed_m3: totals.disposed,
  }
}

data Items<T> { items: List<T> }
Items<T: Json> is Json

data FactorsView is Json {
  material_id: Int,
  name: Text,
  estimate: Factors,
  fitted: Factors,
  swell_evidence_m3: Volume,
  compaction_evidence_m3: Volume,
}

fn show_factors(member: Member, edit tx: Tx) -> Items<FactorsView> {
  site = records.reconcile(edit tx, member)
  items = site.materials.map(material => {
    fitted = site.calibration.materials[material.id.value]
    FactorsView {
      material_id: material.id.value,
      name: material.name,
      estimate: material.estimate,
      fitted: fitted.factors,
      swell_evidence_m3: fitted.swell_evidence,
      compaction_evidence_m3: fitted.compaction_evidence,
    }
  })

  Items { items }
}
