// One area's surveys, and the loads that moved between each survey and the next.
import ./layout { Area, AreaVolume }
import ./soil { LoadVolume, Volume }

pub data Survey { id: Int, flown_at: Moment, volume: AreaVolume }

// The loads of one period. Volumes are loose, and `arrived` is by material id.
pub data Period { load_count: Int = 0, left: Volume = 0, arrived: Map<Int, Volume> = Map() }

pub fn Period.arrived_of(self, material_id: Int) -> Volume { @arrived.get(material_id) else 0 }

pub fn Period.total_arrived(self) -> Volume { @arrived.values().sum() }

pub fn Period.add(edit self, other: Period) {
  @load_count += other.load_count
  @left += other.left
  for id, loose in other.arrived { @arrived.get_or_insert(id, 0) += loose }
}

// Survey n ends period n. The first period has no start, and the last is still open.
pub type Book {
  pub readonly area: Area,
  pub readonly surveys: List<Survey>,
  pub readonly periods: List<Period>,
}
  claim @periods.size == @surveys.size + 1
  claim is_in_order(@surveys)

pub fn is_in_order(surveys: [Survey]) -> Bool {
  every later in 0..surveys.size {
    every earlier in 0..later { surveys[earlier].flown_at < surveys[later].flown_at }
  }
}

// Whether `at` is after the survey that starts this period, and no later than the one that ends it.
pub spec fn covers(surveys: [Survey], period: Int, at: Moment) -> Bool {
  0 <= period <= surveys.size
    and (period == 0 or surveys[period - 1].flown_at < at)
    and (period == surveys.size or at <= surveys[period].flown_at)
}

pub fn Book.new(area: Area) -> Book { Book { area, surveys: [], periods: [Period {}] } }

// A survey would split the open period's loads, so all of them are added before any load.
pub fn Book.add_survey(edit self, survey: Survey) {
  require @surveys.last() is not some(last) or last.flown_at < survey.flown_at
  require @periods.last() is some(open) and open.load_count == 0

  claim @surveys == old @surveys + [survey]

  @surveys.push(survey)
  @periods.push(Period {})
}

pub fn Book.period_at(self, at: Moment) -> Int {
  // Every instant is in one period, and in no other.
  claim covers(@surveys, result, at)
  claim every period in 0..@periods.size { covers(@surveys, period, at) == (period == result) }

  @surveys.partition_point(survey => survey.flown_at < at)
}

// The period that covers `at` has gained this departure, and nothing else has changed.
pub spec fn gained_departure(before: Book, after: Book, at: Moment, loose: Volume) -> Bool {
  has_same_frame(before, after) and every i in 0..before.periods.size {
    (was, now) = (before.periods[i], after.periods[i])
    if covers(before.surveys, i, at) {
      now.load_count == was.load_count + 1
        and now.left == was.left + loose
        and identical(now.arrived, was.arrived)
    } else {
      identical(now, was)
    }
  }
}

// The same for an arrival.
pub spec fn gained_arrival(
  before: Book,
  after: Book,
  at: Moment,
  material_id: Int,
  loose: Volume,
) -> Bool {
  has_same_frame(before, after) and every i in 0..before.periods.size {
    (was, now) = (before.periods[i], after.periods[i])
    if covers(before.surveys, i, at) {
      now.load_count == was.load_count + 1
        and now.left == was.left
        and now.arrived_of(material_id) == was.arrived_of(material_id) + loose
        and every other: Int {
          other == material_id or now.arrived.get(other) == was.arrived.get(other)
        }
    } else {
      identical(now, was)
    }
  }
}

spec fn has_same_frame(a: Book, b: Book) -> Bool {
  identical(a.area, b.area) and a.surveys == b.surveys and a.periods.size == b.periods.size
}

pub fn Book.depart(edit self, at: Moment, loose: LoadVolume) {
  claim gained_departure(old self, self, at, loose)

  index = @period_at(at)
  edit period = @periods[index]
  period.load_count += 1
  period.left += loose
}

pub fn Book.arrive(edit self, at: Moment, material_id: Int, loose: LoadVolume) {
  claim gained_arrival(old self, self, at, material_id, loose)

  index = @period_at(at)
  edit period = @periods[index]
  period.load_count += 1
  period.arrived.get_or_insert(material_id, 0) += loose
}

// How much the surveyed volume grew in a period. An area starts from nothing. It's none for the
// period that's still open.
pub fn Book.surveyed_change(self, period: Size) -> Volume? {
  claim (result is none) == (period >= @surveys.size)
  claim if result is some(change) {
    @surveys[period].volume == change + (@surveys.get(period - 1)?.volume else 0)
  }

  end = try @surveys.get(period)
  if period == 0 { end.volume } else { end.volume - @surveys[period - 1].volume }
}
