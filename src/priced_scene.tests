// The materials and areas that the tests of prices share.
import ./scene { TestSite, hill, open_site }
import ./test_area { TestArea }

// The materials' ids.
pub const till = 1
pub const slag = 2
pub const sand = 3

// It has to be its scene's first site. It has no rate, and its areas are numbered from 1.
pub fn site_with(areas: [TestArea]) -> TestSite {
  site = open_site()
  for material in [
    `{"name":"Till","soil_type":"clay","estimate":{"swell":1.25,"compaction":1}}`,
    `{"name":"Slag","soil_type":"contaminated","estimate":{"swell":1.25,"compaction":1}}`,
    `{"name":"Sand","soil_type":"sand","estimate":{"swell":1.1,"compaction":1}}`,
  ] {
    expect site.engineer.post("{site.path}/materials", material).status() == 201
  }

  for at, area in areas { expect site.add_area(area) == at + 1 }
  site
}

// The areas of `surplus_site` after Hill.
pub const works = hill + 1
pub const bund = hill + 2
pub const quarry = hill + 3

pub const bund_area = TestArea.fill("Bund", 1000).at(1000, 0)

pub const quarry_area =
  TestArea.tip("Quarry").at(0, 4000).charging([("clay", 8), ("contaminated", 90)])

pub const pit_area = TestArea.supplier("Pit", till, price: 4, stock_m3: 1500).at(0, 2000)

// Either Hill's Till or the Works' Slag would just finish the fill Bund.
pub fn surplus_site() -> TestSite {
  site_with([
    TestArea.excavation("Hill", till, 1000),
    TestArea.excavation("Works", slag, 1000).at(3000, 0),
    bund_area,
    quarry_area,
  ])
}
