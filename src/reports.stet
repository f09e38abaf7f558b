// What the engineer reads. Each report is worked out from the site's records as they are now.
import error
import format { Flat }
import json { Json }
import server/db { Tx }
import server/http
import server/verbs { Verbs }
import ./access { Member }
import ./earth/soil { Factors, Volume }
import ./earth/progress { Measure }
import ./earth/forecast { Forecast }
import ./earth/layout { Soil }
import ./earth/warnings { Warning }
import ./inputs
import ./records

pub fn add_routes(edit router: http.Router<Text>) {
  // A full site has 100,000 surveys to read, or periods to write, at one go.
  router.with(http.Options { cpu: 2s }, group => {
    group.query("GET /sites/:site/totals", show_totals)
    group.read("GET /sites/:site/factors", show_factors)
    group.read("GET /sites/:site/progress", show_progress)
    group.read("GET /sites/:site/areas/:id/periods", show_periods)
    group.read("GET /sites/:site/forecast", show_forecast)
  })
}

data TotalsView is Json {
  loads: Int,
  hauled_m3: Volume,
  excavated_m3: Volume,
  bought_m3: Volume,
  stockpiled_m3: Volume,
  placed_m3: Volume,
  disposed_m3: Volume,
}

fn show_totals(member: Member, edit tx: Tx, request: http.Request) -> TotalsView {
  inputs.check_no_query(request)
  totals = records.read_ledger(edit tx, member).totals
  TotalsView {
    loads: totals.load_count,
    hauled_m3: totals.hauled,
    excavated_m3: totals.excavated,
    bought_m3: totals.bought,
    stockpiled_m3: totals.stockpiled,
    placed_m3: totals.placed,
    disposed_m3: totals.disposed,
  }
}

data Items<T> { items: List<T> }
Items<T: Json> is Json

data FactorsView is Json {
  material_id: Int,
  name: Text,
  estimate: Factors,
  fitted: Factors,
  swell_evidence_m3: Volume,
  compaction_evidence_m3: Volume,
}

fn show_factors(member: Member, request: http.Request) -> Items<FactorsView> {
  inputs.check_no_query(request)
  site = records.reconcile(member, request)
  items = site.materials.map(material => {
    fitted = site.calibration.materials[material.id.value]
    FactorsView {
      material_id: material.id.value,
      name: material.name,
      estimate: material.estimate,
      fitted: fitted.factors,
      swell_evidence_m3: fitted.swell_evidence,
      compaction_evidence_m3: fitted.compaction_evidence,
    }
  })

  Items { items }
}

data ProgressView {
  area_id: Int,
  measure: Measure,
  surveyed_at: Moment?,
  surveyed_m3: Volume?,
  now_m3: Volume,
  remaining_m3: Volume?,
}

ProgressView is Json { writes_null = true }

fn show_progress(member: Member, request: http.Request) -> Items<ProgressView> {
  inputs.check_no_query(request)
  site = records.reconcile(member, request)
  items = site.books.map(book => {
    now = progress.volume_now(book, site.calibration)
    ProgressView {
      area_id: book.area.id,
      measure: progress.measure(book.area),
      surveyed_at: book.surveys.last()?.flown_at,
      surveyed_m3: book.surveys.last()?.volume,
      now_m3: now,
      remaining_m3: progress.remaining(book.area, now),
    }
  })

  Items { items }
}

data PeriodView {
  after: Moment?,
  until: Moment?,
  loads: Int,
  arrived_m3: Volume,
  left_m3: Volume,
  expected_change_m3: Volume,
  surveyed_change_m3: Volume?,
  unexplained_m3: Volume?,
  used_in_fit: Bool,
}

PeriodView is Json { writes_null = true }

fn show_periods(member: Member, request: http.Request, id: Int) -> Items<PeriodView> {
  inputs.check_no_query(request)
  site = records.reconcile(member, request)
  book = site.books.first_where(book => book.area.id == id) else fail error.not_found()
  items = List.filled_by(book.periods.size, index => {
    period = book.periods[index]
    expected = progress.expected_change(book.area, period, site.calibration)
    surveyed = book.surveyed_change(index)
    PeriodView {
      after: book.surveys.get(index - 1)?.flown_at,
      until: book.surveys.get(index)?.flown_at,
      loads: period.load_count,
      arrived_m3: period.total_arrived(),
      left_m3: period.left,
      expected_change_m3: expected,
      surveyed_change_m3: surveyed,
      unexplained_m3: surveyed.map(change => change - expected),
      used_in_fit: site.calibration.has_used(book, index),
    }
  })

  Items { items }
}

data ForecastView is Json { forecast: Flat<Forecast>, warnings: List<Warning> }

fn show_forecast(member: Member, request: http.Request) -> ForecastView {
  inputs.check_no_query(request)
  site = records.reconcile(member, request)
  soils = site.materials.map(material => Soil {
    material_id: material.id.value,
    soil_type: material.soil_type,
  })

  request.compute(() => ForecastView {
    forecast: Flat(forecast.forecast(site.books, soils, site.calibration, site.rate)),
    warnings: warnings.find(site.books, site.estimates, site.calibration),
  })
}
