import keys
import tasks
import server/scenarios
import ./scene { join, lay_out, noon, survey_body, with_server }
import ./test_area { TestArea }

with scenarios
with Keys, KeyChecks = scene.fake_keys()

test "only a surveyor enters a survey, and only they or the engineer void it" {
  with_server(() => {
    (site, at) = lay_out()
    other = join(site.engineer, site.path, "other", "surveyor").client
    (path, body) = ("{site.path}/surveys", survey_body(at.bank, noon, 90))
    expect site.engineer.post(path, body).status() == 403
    expect site.hauler.post(path, body).status() == 403
    expect site.surveyor.post(path, body).status() == 201
    expect site.survey(at.core, noon, 10).status() == 201

    expect other.get(path).int_at("items.size") == 2
    expect site.engineer.get("{path}?area_id={at.bank}").int_at("items.size") == 1
    expect site.hauler.get(path).status() == 403

    expect site.hauler.post("{path}/1/void", "").status() == 403
    expect other.post("{path}/1/void", "").status() == 404
    expect site.surveyor.post("{path}/1/void", "").status() == 204
    expect site.engineer.post("{path}/2/void", "").status() == 204
  })
}

test "an area has one survey at an instant, however that's written, until it's voided" {
  with_server(() => {
    (site, at) = lay_out()
    expect tasks.map_index(2, _ => site.survey(at.bank, noon, 90).status()).sorted() == [201, 409]
    expect site.survey(at.bank, "2027-02-01T13:00:00+01:00", 95).text_at("code")
      == "duplicate_survey"
    expect site.surveyor.post("{site.path}/surveys/1/void", "").status() == 204
    expect site.survey(at.bank, noon, 95).status() == 201
  })
}

test "an impossible survey is refused" {
  with_server(() => {
    (site, at) = lay_out()
    expect site.survey(at.bank, "2072-02-01T12:00:00Z", 90).text_at("code") == "bad_time"
    expect site.survey(at.bank, noon, -1).status() == 400
    expect site.survey(99, noon, 90).text_at("code") == "unknown_area"
    expect site.survey(site.add_area(TestArea.tip("Tip")), noon, 90).text_at("code") == "off_site"
  })
}
