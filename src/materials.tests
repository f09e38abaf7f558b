import keys
import server/scenarios
import ./scene { open_site, with_server }

with scenarios
with Keys, KeyChecks = scene.fake_keys()

test "a material starts from its type's usual factors, until the engineer gives others" {
  with_server(() => {
    site = open_site()
    path = "{site.path}/materials"
    added = site.engineer.post(path, `{"name":"Boulder clay","soil_type":"clay"}`)
    expect added.json_at("estimate") == `{"swell":1.3000,"compaction":0.9000}`

    tested = `{"name":"Till","soil_type":"clay","estimate":{"swell":1.22,"compaction":0.95}}`
    expect site.engineer.put("{path}/1", tested).status() == 200
    expect site.hauler.get(path).json_at("items.0")
      == `{"id":1,"name":"Till","soil_type":"clay","estimate":{"swell":1.2200,"compaction":0.9500}}`

    // A revision replaces all of it.
    expect site.engineer.put("{path}/1", `{"name":"Till","soil_type":"clay"}`).status() == 200
    expect site.hauler.get(path).json_at("items.0.estimate") == added.json_at("estimate")
  })
}

test "a material needs an engineer, a name of its own and factors that a soil could have" {
  with_server(() => {
    site = open_site()
    (path, sand) = ("{site.path}/materials", `{"name":"Sand","soil_type":"sand"}`)
    expect site.hauler.post(path, sand).status() == 403
    expect site.engineer.post(path, sand).status() == 201
    expect site.surveyor.put("{path}/1", sand).status() == 403
    expect site.engineer.post(path, sand).text_at("code") == "name_taken"

    percent = `{"name":"Till","soil_type":"clay","estimate":{"swell":25,"compaction":0.9}}`
    expect site.engineer.post(path, percent).status() == 400
  })
}

test "a site has a limited number of materials" {
  with_server(() => {
    site = open_site()
    for n in 0..=max_materials {
      reply =
        site.engineer.post("{site.path}/materials", "\{\"name\":\"{n}\",\"soil_type\":\"sand\"}")
      expect reply.status() == if n < max_materials { 201 } else { 409 }
    }
  })
}
