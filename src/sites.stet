// Staff open sites.
import json { Json }
import sql { Row }
import server/db { Tx }
import server/http { Created, Staff }
import server/row_ids { Id }
import server/verbs { Verbs }
import ./access { Sites }
import ./inputs { Name }

pub fn add_routes(edit router: http.Router<Text>) { router.change("POST /sites", add_site) }

data NewSite is Json { name: Name }
data Site is Json, Row { id: Id<Sites>, name: Text }

fn add_site(staff: Staff<Text>, edit tx: Tx, new: NewSite) -> Created<Site> {
  Created(Site { id: Id<Sites>(access.add_site(edit tx, staff, new.name)), name: new.name })
}
