// The rows that each caller may reach. A statement takes each table from one of these functions, so
// a handler can't forget the rule.
part of access

pub type Editable<T> = sql.Writable<T, sql.Everyone>

pub type Regions {}
Regions is tables.Shared { name = "region" }

pub Regions is row_ids.Table {
  Key = Int
  fn column() -> row_ids.Column { Regions.whole().ids_in("id") }
}

pub fn regions(_: User) -> sql.Rows<Regions> { Regions.rows().read_only() }
pub fn regions_to_edit(_: Headquarters) -> Editable<Regions> { Regions.rows() }

pub type Restaurants {}

Restaurants is tables.Shared {
  name = "restaurant"
  fixed = ["time_zone", "first_day"]
}

pub Restaurants is row_ids.Table {
  Key = Int
  fn column() -> row_ids.Column { Restaurants.whole().ids_in("id") }
}

pub fn restaurants(user: User) -> sql.Rows<Restaurants> {
  all = Restaurants.rows().read_only()
  match user.account.role {
    :manager => all.where("id = {user.account.restaurant_id}")
    :inspector => all.where("region_id = {user.account.region_id}")
    :headquarters => all
  }
}

pub fn restaurant(viewer: Viewer) -> sql.Rows<Restaurants> {
  Restaurants.rows().read_only().where("id = {viewer.restaurant_id}")
}

pub fn restaurants_to_edit(_: Headquarters) -> Editable<Restaurants> { Restaurants.rows() }

pub type Departures {}
Departures is tables.Shared { name = "departure" }

pub fn departures_to_edit(mover: Mover) -> Editable<Departures> {
  Departures.rows().restrict_to("restaurant_id = {mover.viewer.restaurant_id}")
}

pub type Accounts {}

Accounts is tables.Shared {
  name = "account"
  fixed = ["role", "restaurant_id", "region_id"]
}

pub Accounts is row_ids.Table {
  Key = Int
  fn column() -> row_ids.Column { Accounts.whole().ids_in("id") }
}

pub fn accounts_to_edit(_: Headquarters) -> Editable<Accounts> { Accounts.rows() }

pub type Kinds {}
Kinds is tables.Shared { name = "equipment_kind" }

pub Kinds is row_ids.Table {
  Key = Int
  fn column() -> row_ids.Column { Kinds.whole().ids_in("id") }
}

pub fn kinds(_: User) -> sql.Rows<Kinds> { Kinds.rows().read_only() }
pub fn kinds_to_edit(_: Headquarters) -> Editable<Kinds> { Kinds.rows() }

pub type Procedures {}

Procedures is tables.Shared {
  name = "procedure"
  fixed = ["name", "kind_id"]
}

pub Procedures is row_ids.Table {
  Key = Int
  fn column() -> row_ids.Column { Procedures.whole().ids_in("id") }
}

pub fn procedures(_: User) -> sql.Rows<Procedures> { Procedures.rows().read_only() }
pub fn procedures_to_edit(_: Headquarters) -> Editable<Procedures> { Procedures.rows() }

pub type Revisions {}
Revisions is tables.Shared { name = "revision" }

pub Revisions is row_ids.Table {
  Key = Int
  fn column() -> row_ids.Column { Revisions.whole().ids_in("id") }
}

pub fn revisions(_: User) -> sql.Rows<Revisions> { Revisions.rows().read_only() }
pub fn revisions_to_edit(_: Headquarters) -> Editable<Revisions> { Revisions.rows() }

pub type Rollouts {}
Rollouts is tables.Shared { name = "rollout" }

pub fn rollouts(_: User) -> sql.Rows<Rollouts> { Rollouts.rows().read_only() }
pub fn rollouts_to_edit(_: Headquarters) -> Editable<Rollouts> { Rollouts.rows() }

pub type Machines {}

Machines is tables.Shared {
  name = "machine"
  fixed = ["restaurant_id", "kind_id", "first_day"]
}

pub Machines is row_ids.Table {
  Key = Int
  fn column() -> row_ids.Column { Machines.whole().ids_in("id") }
}

pub fn machines(viewer: Viewer) -> sql.Rows<Machines> {
  Machines.rows().read_only().where("restaurant_id = {viewer.restaurant_id}")
}

pub fn machines_anywhere(user: User) -> sql.Rows<Machines> {
  Machines.rows()
    .read_only()
    .where("restaurant_id in (select restaurant.id from {restaurants(user)})")
}

pub fn machines_to_edit(manager: Manager) -> Editable<Machines> {
  Machines.rows().restrict_to("restaurant_id = {manager.viewer.restaurant_id}")
}

pub type Completions {}
Completions is tables.Shared { name = "completion" }

pub fn completions(viewer: Viewer) -> sql.Rows<Completions> {
  Completions.rows().read_only().where("restaurant_id = {viewer.restaurant_id}")
}

pub fn completions_to_edit(manager: Manager) -> Editable<Completions> {
  Completions.rows().restrict_to("restaurant_id = {manager.viewer.restaurant_id}")
}

pub type Closures {}

Closures is tables.Shared {
  name = "closure"
  fixed = ["restaurant_id", "first_day"]
}

pub Closures is row_ids.Table {
  Key = Int
  fn column() -> row_ids.Column { Closures.whole().ids_in("id") }
}

pub fn closures(viewer: Viewer) -> sql.Rows<Closures> {
  Closures.rows().read_only().where("restaurant_id = {viewer.restaurant_id}")
}

pub fn closures_to_edit(manager: Manager) -> Editable<Closures> {
  Closures.rows().restrict_to("restaurant_id = {manager.viewer.restaurant_id}")
}

pub type Excuses {}
Excuses is tables.Shared { name = "excuse" }

pub fn excuses(viewer: Viewer) -> sql.Rows<Excuses> {
  Excuses.rows().read_only().where("restaurant_id = {viewer.restaurant_id}")
}

pub fn excuses_to_edit(manager: Manager) -> Editable<Excuses> {
  Excuses.rows().restrict_to("restaurant_id = {manager.viewer.restaurant_id}")
}

pub type Waivers {}

Waivers is tables.Shared {
  name = "waiver"
  fixed = ["restaurant_id", "procedure_id", "machine_id", "first_day"]
}

pub Waivers is row_ids.Table {
  Key = Int
  fn column() -> row_ids.Column { Waivers.whole().ids_in("id") }
}

pub fn waivers(viewer: Viewer) -> sql.Rows<Waivers> {
  Waivers.rows().read_only().where("restaurant_id = {viewer.restaurant_id}")
}

pub fn waivers_anywhere(user: User) -> sql.Rows<Waivers> {
  Waivers.rows()
    .read_only()
    .where("restaurant_id in (select restaurant.id from {restaurants(user)})")
}

pub fn waivers_to_edit(inspector: Inspector) -> Editable<Waivers> {
  Waivers.rows().restrict_to("restaurant_id = {inspector.viewer.restaurant_id}")
}

pub type Credits {}

Credits is tables.Shared {
  name = "credit"
  fixed = ["restaurant_id", "procedure_id", "machine_id", "revision", "done_on", "first_day"]
}

pub Credits is row_ids.Table {
  Key = Int
  fn column() -> row_ids.Column { Credits.whole().ids_in("id") }
}

pub fn credits(viewer: Viewer) -> sql.Rows<Credits> {
  Credits.rows().read_only().where("restaurant_id = {viewer.restaurant_id}")
}

pub fn credits_to_edit(overseer: Overseer) -> Editable<Credits> {
  Credits.rows().restrict_to("restaurant_id = {overseer.viewer.restaurant_id}")
}
