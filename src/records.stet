// Reads what a site has recorded, for the engineer's reports.
import sql { Row }
import server/db { Tx }
import server/http
import ./access { Member }
import ./earth/calibration { Calibration }
import ./materials { Material }
import ./areas
import ./earth/book { Book, Survey }
import ./earth/layout { AreaVolume }
import ./earth/ledger { Ledger, Load }
import ./earth/prices { Rate }
import ./earth/soil { Factors }
import ./haul_rate

// Loads are read this many at a time, so a report's memory doesn't grow with them.
const loads_per_read = 5000

data StoredSurvey is Row { id: Int, area_id: Int, flown_at: Moment, volume_m3: AreaVolume }

// The id is where the next read goes on from.
data NumberedLoad is Row { id: Int, load: Load }

// `tx` has to be a snapshot, since this takes many reads.
pub fn read_ledger(edit tx: Tx, member: Member) -> Ledger {
  (surveys, loads) = access.all_records(member)
  var books = Map.of(areas.all(edit tx, member), area => (area.id, Book(area)))
  for stored in tx.all<StoredSurvey>("""
    select id, area_id, flown_at, volume_m3 from {surveys} where voided_at is null
    order by area_id, flown_at
    """) {
    books[stored.area_id].add_survey(Survey {
      id: stored.id,
      flown_at: stored.flown_at,
      volume: stored.volume_m3,
    })
  }

  var ledger = Ledger(books.values()), last_id = 0
  loop {
    batch = tx.all<NumberedLoad>("""
      select id, from_area_id, to_area_id, loose_m3, left_at, arrived_at from {loads}
      where voided_at is null and id > {last_id} order by id limit {loads_per_read}
      """)
    last_id = (batch.last() else return ledger).id
    for stored in batch { ledger.record(stored.load) }
  }
}

// `estimates` is by material id.
pub data Reconciled {
  materials: List<Material>,
  estimates: Map<Int, Factors>,
  books: List<Book>,
  calibration: Calibration,
  rate: Rate?,
}

// The fit runs after the snapshot has ended, and shares its core with other requests.
pub fn reconcile(member: Member, request: http.Request) -> Reconciled {
  (books, materials, rate) = db.snapshot(tx => {
    (
      read_ledger(edit tx, member).books.values(),
      tx.all<Material>("select * from {access.materials(member)} order by id"),
      haul_rate.find(edit tx, member),
    )
  })

  estimates = Map.of(materials, material => (material.id.value, material.estimate))
  fitted = request.compute(() => calibration.calibrate(books, estimates))
  Reconciled { materials, estimates, books, calibration: fitted, rate }
}
