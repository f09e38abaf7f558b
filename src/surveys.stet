// The mapping firm enters the volumes that it measures. Each is an area's total at one instant: all
// that has been dug from an excavation, is in a stockpile, or has been placed in a fill.
import error
import json { Json }
import sql { Row }
import server/db { Page, Tx }
import server/http { Created }
import server/row
import server/row_ids { Id }
import server/verbs { Verbs }
import ./access { Member, Surveys }
import ./areas
import ./earth/layout { AreaVolume }
import ./inputs { Paging }

const max_surveys = 100_000

pub fn add_routes(edit router: http.Router<Text>) {
  router.query("GET /sites/:site/surveys", list_surveys)
  router.change("POST /sites/:site/surveys", add_survey)
  router.change("POST /sites/:site/surveys/:id/void", void_survey)
}

data NewSurvey is Json { area_id: Int, flown_at: Moment, volume_m3: AreaVolume }

data SurveyView is Json, Row {
  id: Id<Surveys>,
  surveyor_id: Int,
  area_id: Int,
  flown_at: Moment,
  volume_m3: AreaVolume,
  voided_at: Moment?,
}

data Filter { area_id: Int? = none }

// Without this option, `?area_id=` would be read as no filter, and would list everything.
Filter is http.Query { null_is_none = false }

fn list_surveys(
  member: Member,
  edit tx: Tx,
  request: http.Request,
  filter: Filter,
  paging: Paging,
) -> Page<SurveyView> {
  inputs.check_filtered_query<Filter>(request)
  var rows = access.surveys(member)
  if filter.area_id is some(id) { rows = rows.where("area_id = {id}") }
  tx.page<SurveyView>(rows, "id", paging.page())
}

fn add_survey(member: Member, edit tx: Tx, new: NewSurvey) -> Created<SurveyView> {
  own = access.own_surveys(member)
  inputs.check_past("flown_at", new.flown_at)
  area = areas.find(edit tx, member, new.area_id) else fail areas.unknown()
  if area.purpose is :supplier(_, _) | :tip(_, _) {
    fail error.conflict("Suppliers and tips aren't surveyed.", code: "off_site")
  }

  if row.required(tx.one<Int>("select count(*) from {access.surveys(member)}")) >= max_surveys {
    fail error.conflict("A site can have {max_surveys} surveys.", code: "site_full")
  }

  Created(
    tx.execute_one<SurveyView>("""
      insert into {own} (area_id, flown_at, volume_m3)
      values ({new.area_id}, {new.flown_at}, {new.volume_m3})
      on conflict (site_id, area_id, flown_at) where voided_at is null do nothing returning *
      """)
      else fail error.conflict("That area has a survey at that time.", code: "duplicate_survey")
  )
}

fn void_survey(member: Member, edit tx: Tx, id: Int) {
  tx.must_change(access.void_survey(member, id))
}
