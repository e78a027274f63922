// Headquarters lists its regions.
import error
import json { Json }
import sql { Row }
import server/db { Tx }
import server/http { Created }
import server/row_ids { Id }
import server/verbs { Verbs }
import ./access { Headquarters, Regions }
import ./fields { Name }

pub fn add_routes(edit router: http.Router<Text>) { router.change("POST /regions", add_region) }

data Region is Json, Row { id: Id<Regions>, name: Text }
data NewRegion is Json { name: Name }

fn add_region(staff: Headquarters, edit tx: Tx, new: NewRegion) -> Created<Region> {
  added = tx.execute_one<Region>("""
    insert into {access.regions_to_edit(staff)} (name) values ({new.name})
    on conflict (name) do nothing returning *
    """)

  Created(added else fail error.conflict("a region has that name", code: "name_taken"))
}
