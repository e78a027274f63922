// Who is calling, and which rows they may reach. A statement takes each table from one of these
// functions, so a handler can't forget the rule.

import error
import json { Json }
import keys
import sql { Row }
import time { Date }
import server/auth
import server/db { Tx }
import server/http { SignedIn, Staff }
import server/row_ids { Id }
import server/tables
import server/verbs
import ./days

// ## Callers

// In order of rank, since the library knows a role by its number.
pub type Role = manager | inspector | headquarters
pub Role is Json
pub Role is Row

// The migrations add this account, which is headquarters.
pub const admin_id = 1

// A manager has a restaurant, and an inspector has a region.
data Account is Row { id: Int, role: Role, restaurant_id: Int?, region_id: Int? }

// What a request signed in with. It has no hash if that was the admin's token.
pub type Credential { account_id: Int, token_hash: [u8; 32]? }

fn Credential.name(self) -> Text { "{@account_id}" }

// The admin's token is a setting. Every other is stored, as its hash.
pub fn sign_in(request: http.SignInRequest, admin_token: keys.Key) -> auth.SignIn<Credential> {
  proof = auth.verify_key("ADMIN_TOKEN", request.bearer(), admin_token) catch e {
    return auth.key_unavailable(e)
  }

  if proof is not none {
    admin = Credential { account_id: admin_id, token_hash: none }
    return auth.by_proof_lookup_with_id(
      proof,
      _ => :found(admin, Int(Role.headquarters)),
      Credential.name,
    )
  }

  auth.by_hash_with_id(request.bearer(), hash => {
    account = Accounts.whole().find_by_token<Account>("token_hash", hash) else return :unknown
    :found(Credential { account_id: account.id, token_hash: hash }, Int(account.role))
  }, Credential.name)
}

// Anyone who has an account.
pub check User { account: Account }

pub User is verbs.Caller<Credential> {
  checks = ["account"]
  fn admit(take by: SignedIn<Credential>, _given: (), edit tx: Tx) -> User {
    find_user(edit tx, by.id)
  }
}

// Every caller comes through here. A request signs in before its body comes, so its token may have
// been revoked or replaced since.
fn find_user(edit tx: Tx, credential: Credential) -> User {
  var accounts = Accounts.rows()
  if credential.token_hash is some(hash) { accounts = accounts.where("token_hash = {hash}") }
  account = tx.find<Account>(accounts, credential.account_id)
    else fail error.new(401, code: "token_revoked")
  User { account }
}

pub fn User.id(self) -> Int { @account.id }

pub check Headquarters {}

pub Headquarters is verbs.Caller<Credential> {
  checks = ["account"]
  fn admit(take by: Staff<Credential>, _given: (), edit tx: Tx) -> Headquarters {
    _ = find_user(edit tx, by.id)
    Headquarters {}
  }
}

// Someone who may see the restaurant in the path. Anyone else gets 404, as if it didn't exist.
pub check Viewer {
  pub readonly user: User,
  pub readonly restaurant_id: Int,
  pub readonly first_day: Date,
  pub readonly today: Date,  // In the restaurant's time zone.
}

data AtRestaurant { restaurant_id: Int }
data Site is Row { id: Int, time_zone: Text, first_day: Date }

pub Viewer is verbs.Caller<Credential> {
  checks = ["sees the restaurant"]
  fn admit(take by: SignedIn<Credential>, given: AtRestaurant, edit tx: Tx) -> Viewer {
    find_viewer(edit tx, by, given)
  }
}

fn find_viewer(edit tx: Tx, by: SignedIn<Credential>, at: AtRestaurant) -> Viewer {
  user = find_user(edit tx, by.id)
  site = error.found(tx.find<Site>(restaurants(user), at.restaurant_id))
  today = days.date_in_saved_zone(site.time_zone, Clock.now())
  Viewer { user, restaurant_id: site.id, first_day: site.first_day, today }
}

// A list or a report is read in a later snapshot than its caller was admitted in, and the
// restaurant may have moved in between.
pub fn Viewer.check_still_sees(self, edit tx: Tx) {
  _ = error.found(tx.find<Site>(restaurants(@user), @restaurant_id))
}

// The manager of the restaurant in the path, or headquarters on their behalf.
pub check Manager { pub readonly viewer: Viewer }

pub Manager is verbs.Caller<Credential> {
  checks = ["sees the restaurant", "not an inspector"]
  fn admit(take by: SignedIn<Credential>, given: AtRestaurant, edit tx: Tx) -> Manager {
    viewer = find_viewer(edit tx, by, given)
    if viewer.user.account.role == :inspector { fail error.forbidden() }
    Manager { viewer }
  }
}

// A manager may not, since they could erase their own misses.
pub fn Manager.may_close_past_days(self) -> Bool { @viewer.user.account.role == :headquarters }

// An inspector for the region of the restaurant in the path.
pub check Inspector { pub readonly viewer: Viewer }

pub Inspector is verbs.Caller<Credential> {
  checks = ["sees the restaurant", "inspector"]
  fn admit(take by: SignedIn<Credential>, given: AtRestaurant, edit tx: Tx) -> Inspector {
    viewer = find_viewer(edit tx, by, given)
    if viewer.user.account.role != :inspector { fail error.forbidden() }
    hold_off_moves(viewer, edit tx)
    Inspector { viewer }
  }
}

// Headquarters, or an inspector for the region of the restaurant in the path.
pub check Overseer { pub readonly viewer: Viewer }

pub Overseer is verbs.Caller<Credential> {
  checks = ["sees the restaurant", "not a manager"]
  fn admit(take by: SignedIn<Credential>, given: AtRestaurant, edit tx: Tx) -> Overseer {
    viewer = find_viewer(edit tx, by, given)
    if viewer.user.account.role == :manager { fail error.forbidden() }
    hold_off_moves(viewer, edit tx)
    Overseer { viewer }
  }
}

// Without this lock, an inspector's write could be saved after a move had been answered.
fn hold_off_moves(viewer: Viewer, edit tx: Tx) {
  _ = tx.one<Int>("select id from {Restaurants.rows()} where id = {viewer.restaurant_id} for share")
}

// Headquarters, at the restaurant in the path. Others only get 403 if they can see it.
pub check Mover { pub readonly staff: Headquarters, pub readonly viewer: Viewer }

pub Mover is verbs.Caller<Credential> {
  checks = ["sees the restaurant", "headquarters"]
  fn admit(take by: SignedIn<Credential>, given: AtRestaurant, edit tx: Tx) -> Mover {
    viewer = find_viewer(edit tx, by, given)
    if viewer.user.account.role != :headquarters { fail error.forbidden() }
    Mover { staff: Headquarters {}, viewer }
  }
}

// ## Tables

pub type Editable<T> = sql.Writable<T, sql.Everyone>

pub type Regions {}
Regions is tables.Shared { name = "region" }

pub Regions is row_ids.Table {
  Key = Int
  fn column() -> row_ids.Column { Regions.whole().ids_in("id") }
}

pub fn regions(_: User) -> sql.Rows<Regions> { Regions.rows().read_only() }
pub fn regions_to_edit(_: Headquarters) -> Editable<Regions> { Regions.rows() }

pub type Restaurants {}

Restaurants is tables.Shared {
  name = "restaurant"
  fixed = ["time_zone", "first_day"]
}

pub Restaurants is row_ids.Table {
  Key = Int
  fn column() -> row_ids.Column { Restaurants.whole().ids_in("id") }
}

pub fn restaurants(user: User) -> sql.Rows<Restaurants> {
  all = Restaurants.rows().read_only()
  match user.account.role {
    :manager => all.where("id = {user.account.restaurant_id}")
    :inspector => all.where("region_id = {user.account.region_id}")
    :headquarters => all
  }
}

pub fn restaurant(viewer: Viewer) -> sql.Rows<Restaurants> {
  Restaurants.rows().read_only().where("id = {viewer.restaurant_id}")
}

pub fn restaurants_to_edit(_: Headquarters) -> Editable<Restaurants> { Restaurants.rows() }

pub type Departures {}
Departures is tables.Shared { name = "departure" }

pub fn departures_to_edit(mover: Mover) -> Editable<Departures> {
  Departures.rows().restrict_to("restaurant_id = {mover.viewer.restaurant_id}")
}

// A run of days on which a restaurant follows one region. The one in its present region has no last
// day, and may not have begun.
pub data Stay is Row {
  restaurant_id: Int,
  region_id: Int,
  time_zone: Text,
  first_day: Date,
  last_day: Date?,
}

pub fn stays(viewer: Viewer) -> sql.Rows<Stay> { stays_of(restaurant(viewer)) }

// The stays of all of the caller's restaurants, without any days before `since`.
pub fn stays_since(user: User, since: Date?) -> sql.Rows<Stay> {
  stays_of(restaurants(user), since)
}

pub fn stays_anywhere(_: Headquarters) -> sql.Rows<Stay> {
  stays_of(Restaurants.rows().read_only())
}

// Postgres's own guards read the view `stay`, but a statement here may not name a view.
fn stays_of(sites: sql.Rows<Restaurants>, since: Date? = none) -> sql.Rows<Stay> {
  departures = Departures.rows().read_only()
  """
    select restaurant.id as restaurant_id, ending.region_id, restaurant.time_zone, ending.last_day,
      coalesce(ending.after_day + 1, greatest(restaurant.first_day, {since})) as first_day
    from {sites}, lateral (
      select ends.region_id, ends.last_day, lag(ends.last_day) over (order by ends.last_day) as after_day
      from (
        select departure.region_id, departure.last_day from {departures}
        where departure.restaurant_id = restaurant.id
          and departure.last_day >= greatest(restaurant.first_day, {since})
        union all
        select restaurant.region_id, null::date) ends) ending
    """
}

pub type Accounts {}

Accounts is tables.Shared {
  name = "account"
  fixed = ["role", "restaurant_id", "region_id"]
}

pub Accounts is row_ids.Table {
  Key = Int
  fn column() -> row_ids.Column { Accounts.whole().ids_in("id") }
}

pub fn accounts_to_edit(_: Headquarters) -> Editable<Accounts> { Accounts.rows() }

pub type Kinds {}
Kinds is tables.Shared { name = "equipment_kind" }

pub Kinds is row_ids.Table {
  Key = Int
  fn column() -> row_ids.Column { Kinds.whole().ids_in("id") }
}

pub fn kinds(_: User) -> sql.Rows<Kinds> { Kinds.rows().read_only() }
pub fn kinds_to_edit(_: Headquarters) -> Editable<Kinds> { Kinds.rows() }

pub type Procedures {}

Procedures is tables.Shared {
  name = "procedure"
  fixed = ["name", "kind_id"]
}

pub Procedures is row_ids.Table {
  Key = Int
  fn column() -> row_ids.Column { Procedures.whole().ids_in("id") }
}

pub fn procedures(_: User) -> sql.Rows<Procedures> { Procedures.rows().read_only() }
pub fn procedures_to_edit(_: Headquarters) -> Editable<Procedures> { Procedures.rows() }

pub type Revisions {}
Revisions is tables.Shared { name = "revision" }

pub Revisions is row_ids.Table {
  Key = Int
  fn column() -> row_ids.Column { Revisions.whole().ids_in("id") }
}

pub fn revisions(_: User) -> sql.Rows<Revisions> { Revisions.rows().read_only() }
pub fn revisions_to_edit(_: Headquarters) -> Editable<Revisions> { Revisions.rows() }

pub type Rollouts {}
Rollouts is tables.Shared { name = "rollout" }

pub fn rollouts(_: User) -> sql.Rows<Rollouts> { Rollouts.rows().read_only() }
pub fn rollouts_to_edit(_: Headquarters) -> Editable<Rollouts> { Rollouts.rows() }

pub type Machines {}

Machines is tables.Shared {
  name = "machine"
  fixed = ["restaurant_id", "kind_id", "first_day"]
}

pub Machines is row_ids.Table {
  Key = Int
  fn column() -> row_ids.Column { Machines.whole().ids_in("id") }
}

pub fn machines(viewer: Viewer) -> sql.Rows<Machines> {
  Machines.rows().read_only().where("restaurant_id = {viewer.restaurant_id}")
}

pub fn machines_anywhere(user: User) -> sql.Rows<Machines> {
  Machines.rows()
    .read_only()
    .where("restaurant_id in (select restaurant.id from {restaurants(user)})")
}

pub fn machines_to_edit(manager: Manager) -> Editable<Machines> {
  Machines.rows().restrict_to("restaurant_id = {manager.viewer.restaurant_id}")
}

pub type Completions {}
Completions is tables.Shared { name = "completion" }

pub fn completions(viewer: Viewer) -> sql.Rows<Completions> {
  Completions.rows().read_only().where("restaurant_id = {viewer.restaurant_id}")
}

pub fn completions_to_edit(manager: Manager) -> Editable<Completions> {
  Completions.rows().restrict_to("restaurant_id = {manager.viewer.restaurant_id}")
}

pub type Closures {}

Closures is tables.Shared {
  name = "closure"
  fixed = ["restaurant_id", "first_day"]
}

pub Closures is row_ids.Table {
  Key = Int
  fn column() -> row_ids.Column { Closures.whole().ids_in("id") }
}

pub fn closures(viewer: Viewer) -> sql.Rows<Closures> {
  Closures.rows().read_only().where("restaurant_id = {viewer.restaurant_id}")
}

pub fn closures_to_edit(manager: Manager) -> Editable<Closures> {
  Closures.rows().restrict_to("restaurant_id = {manager.viewer.restaurant_id}")
}

pub type Excuses {}
Excuses is tables.Shared { name = "excuse" }

pub fn excuses(viewer: Viewer) -> sql.Rows<Excuses> {
  Excuses.rows().read_only().where("restaurant_id = {viewer.restaurant_id}")
}

pub fn excuses_to_edit(manager: Manager) -> Editable<Excuses> {
  Excuses.rows().restrict_to("restaurant_id = {manager.viewer.restaurant_id}")
}

pub type Waivers {}

Waivers is tables.Shared {
  name = "waiver"
  fixed = ["restaurant_id", "procedure_id", "machine_id", "first_day"]
}

pub Waivers is row_ids.Table {
  Key = Int
  fn column() -> row_ids.Column { Waivers.whole().ids_in("id") }
}

pub fn waivers(viewer: Viewer) -> sql.Rows<Waivers> {
  Waivers.rows().read_only().where("restaurant_id = {viewer.restaurant_id}")
}

pub fn waivers_anywhere(user: User) -> sql.Rows<Waivers> {
  Waivers.rows()
    .read_only()
    .where("restaurant_id in (select restaurant.id from {restaurants(user)})")
}

pub fn waivers_to_edit(inspector: Inspector) -> Editable<Waivers> {
  Waivers.rows().restrict_to("restaurant_id = {inspector.viewer.restaurant_id}")
}

pub type Credits {}

Credits is tables.Shared {
  name = "credit"
  fixed = ["restaurant_id", "procedure_id", "machine_id", "revision", "done_on", "first_day"]
}

pub Credits is row_ids.Table {
  Key = Int
  fn column() -> row_ids.Column { Credits.whole().ids_in("id") }
}

pub fn credits(viewer: Viewer) -> sql.Rows<Credits> {
  Credits.rows().read_only().where("restaurant_id = {viewer.restaurant_id}")
}

pub fn credits_to_edit(overseer: Overseer) -> Editable<Credits> {
  Credits.rows().restrict_to("restaurant_id = {overseer.viewer.restaurant_id}")
}
