// Who is calling, and which rows they may reach. A statement takes each table from one of these
// functions, so a handler can't forget the rule.

import json { Json }
import keys
import sql { Row }
import server/auth
import server/http { Staff }
import server/row_ids { Id }
import server/tables

// ## Callers

// In order of rank, since the library knows a role by its number.
pub type Role = manager | inspector | headquarters
pub Role is Json
pub Role is Row

pub type Headquarters = Staff<Text>

const admin_id: Str = "1"

pub fn sign_in(request: http.SignInRequest, admin_token: keys.Key) -> auth.SignIn<Text> {
  proof = auth.verify_key("ADMIN_TOKEN", request.bearer(), admin_token) catch e {
    return auth.key_unavailable(e)
  }

  auth.by_proof_lookup(proof, _ => :found(copy admin_id, Int(Role.headquarters)))
}

// ## Tables

pub type Editable<T> = sql.Writable<T, sql.Everyone>

pub type Regions {}
Regions is tables.Shared { name = "region" }

pub Regions is row_ids.Table {
  Key = Int
  fn column() -> row_ids.Column { Regions.whole().ids_in("id") }
}

pub fn regions_to_edit(_: Headquarters) -> Editable<Regions> { Regions.rows() }

pub type Restaurants {}

Restaurants is tables.Shared {
  name = "restaurant"
  fixed = ["region_id", "time_zone", "first_day"]
}

pub Restaurants is row_ids.Table {
  Key = Int
  fn column() -> row_ids.Column { Restaurants.whole().ids_in("id") }
}

pub fn restaurants_to_edit(_: Headquarters) -> Editable<Restaurants> { Restaurants.rows() }
