// Learns each material's factors by comparing loads with surveys. Excavations give the swell. With
// that, the loads into fills are known in bank volume, and the fills give the compaction.
// lessons.stet chooses the periods.
import ./book { Book }
import ./least_squares { Mixture }
import ./lessons { Lesson }
import ./soil { Factor, Factors, Volume }

// A material's factors, and how much loose volume each one was learned from.
pub data Fitted { factors: Factors, swell_evidence: Volume = 0, compaction_evidence: Volume = 0 }

// `materials` is by id. `used` has the periods that they were learned from, each as its area's id
// and the time of the survey that ends it.
pub data Calibration { materials: Map<Int, Fitted>, used: Set<(Int, Moment)> = Set() }

pub fn Calibration.has_used(self, book: Book, period: Int) -> Bool {
  book.surveys.get(period) is some(end) and @used.has((book.area.id, end.flown_at))
}

pub fn Calibration.factors(self, material_id: Int) -> Factors { @materials[material_id].factors }

// The same for claims, which need a value even for a material that the site doesn't have.
pub spec fn Calibration.exact_factors(self, material_id: Int) -> Factors {
  @materials.get(material_id)?.factors else Factors { swell: 1, compaction: 1 }
}

// `estimates` is by material id, and has every material that the books name.
pub fn calibrate(books: [Book], estimates: Map<Int, Factors>) -> Calibration {
  var calibration = Calibration {
    materials: Map.of_pairs(estimates.map((id, factors) => (id, Fitted { factors }))),
  }

  calibration.fit_swell(books)
  calibration.fit_compaction(books)
  calibration
}

fn Calibration.all_factors(self) -> Map<Int, Factors> {
  Map.of_pairs(@materials.map((id, fitted) => (id, fitted.factors)))
}

fn Calibration.note_used(edit self, book: Book, lesson: Lesson) {
  for survey in book.surveys[lesson.start..lesson.end] {
    @used.add((book.area.id, survey.flown_at))
  }
}

fn Calibration.position(self, material_id: Int) -> Int {
  @materials.keys().find(material_id) else panic("an area's material is one of its site's")
}

fn Calibration.fit_swell(edit self, books: [Book]) {
  known = @all_factors()
  var mixtures = List<Mixture>()
  for book in books {
    :excavation(dug, _) = book.area.purpose else continue
    for lesson in lessons.choose(book, known) {
      @note_used(book, lesson)
      mixtures.push(Mixture {
        parts: [(@position(dug.material_id), F64(lesson.surveyed_change))],
        outcome: F64(lesson.loads.left),
      })

      @materials[dug.material_id].swell_evidence += lesson.loads.left
    }
  }

  estimates = @materials.map((_, fitted) => F64(fitted.factors.swell))
  swells = least_squares.fit(mixtures, estimates, F64(soil.least_swell), F64(soil.most_swell))
  for i, id in @materials.keys() { @materials[id].factors.swell = rounded(swells[i]) }
}

fn Calibration.fit_compaction(edit self, books: [Book]) {
  known = @all_factors()
  var mixtures = List<Mixture>()
  for book in books {
    if book.area.purpose is not :fill(_, _) { continue }
    for lesson in lessons.choose(book, known) {
      @note_used(book, lesson)
      arrived = lesson.loads.arrived
      parts = arrived.map((id, loose) => (@position(id), F64(loose) / F64(known[id].swell)))
      mixtures.push(Mixture { parts, outcome: F64(lesson.surveyed_change) })
      for id, loose in arrived { @materials[id].compaction_evidence += loose }
    }
  }

  estimates = @materials.map((_, fitted) => F64(fitted.factors.compaction))
  compactions =
    least_squares.fit(mixtures, estimates, F64(soil.least_compaction), F64(soil.most_compaction))
  for i, id in @materials.keys() { @materials[id].factors.compaction = rounded(compactions[i]) }
}

fn rounded(factor: F64) -> Factor {
  Factor.from_float(factor, :half_even) else panic("a fitted factor is within its limits")
}
