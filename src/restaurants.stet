// Headquarters lists its regions and their restaurants, and moves restaurants between them.
import error
import json { Json }
import sql { Row }
import time { Date }
import server/db { Page, Tx }
import server/http { Created }
import server/row
import server/row_ids { Id }
import server/verbs { Verbs }
import ./access { Headquarters, Mover, Regions, Restaurants, User, Viewer }
import ./days
import ./fields { Name, Paging }

pub fn add_routes(edit router: http.Router<access.Credential>) {
  router.change("POST /regions", add_region)
  router.query("GET /regions", list_regions)
  router.change("POST /restaurants", add_restaurant)
  router.query("GET /restaurants", list_restaurants)
  router.query("GET /restaurants/:restaurant_id", show_restaurant)
  router.change("PUT /restaurants/:restaurant_id/region", move_restaurant)
}

data Region is Json, Row { id: Id<Regions>, name: Text }
data NewRegion is Json { name: Name }

fn add_region(staff: Headquarters, edit tx: Tx, new: NewRegion) -> Created<Region> {
  added = tx.execute_one<Region>("""
    insert into {access.regions_to_edit(staff)} (name) values ({new.name})
    on conflict (name) do nothing returning *
    """)

  Created(added else fail error.conflict("a region has that name", code: "name_taken"))
}

fn list_regions(user: User, edit tx: Tx, paging: Paging) -> Page<Region> {
  tx.page<Region>(access.regions(user), "id", paging.page())
}

// Refuses a request whose `region_id` isn't a region's.
pub fn check_region(staff: Headquarters, edit tx: Tx, id: Int) {
  found = tx.one<Int>("select id from {access.regions_to_edit(staff)} where id = {id}")
  _ = error.check_field("region_id", found, "isn't a region")
}

data Restaurant is Json, Row {
  id: Id<Restaurants>,
  region_id: Int,
  name: Text,
  time_zone: Text,
  first_day: Date,
}

data NewRestaurant is Json { region_id: Int, name: Name, time_zone: Name, first_day: Date }

fn add_restaurant(staff: Headquarters, edit tx: Tx, new: NewRestaurant) -> Created<Restaurant> {
  check_region(staff, edit tx, new.region_id)
  today = error.check_field(
    "time_zone",
    days.date_in(new.time_zone, Clock.now()),
    "isn't an IANA time zone, such as America/Chicago",
  )

  fields.check_not_over(new.first_day, today)
  Created(row.required(tx.execute_one<Restaurant>("""
    insert into {access.restaurants_to_edit(staff)} (region_id, name, time_zone, first_day)
    values ({new.region_id}, {new.name}, {new.time_zone}, {new.first_day}) returning *
    """)))
}

fn list_restaurants(user: User, edit tx: Tx, paging: Paging) -> Page<Restaurant> {
  tx.page<Restaurant>(access.restaurants(user), "id", paging.page())
}

fn show_restaurant(viewer: Viewer, edit tx: Tx) -> Restaurant {
  row.required(tx.one<Restaurant>("select * from {access.restaurant(viewer)}"))
}

data Move is Json { region_id: Int }

// Its inspectors change at once, but it follows the old region's rollouts until today is over.
fn move_restaurant(mover: Mover, edit tx: Tx, move: Move) -> Restaurant {
  (viewer, departures) = (mover.viewer, access.departures_to_edit(mover))
  check_region(mover.staff, edit tx, move.region_id)
  restaurant = show_restaurant(viewer, edit tx)
  if restaurant.region_id == move.region_id { return restaurant }

  // Only a day's first move leaves a region that it has followed. Another server's clock may
  // already have said that it's tomorrow.
  if tx.one<Date>("select last_day from {departures} where last_day >= {viewer.today} limit 1")
      is none {
    tx.execute("""
      insert into {departures} (restaurant_id, region_id, last_day)
      values ({viewer.restaurant_id}, {restaurant.region_id}, {viewer.today})
      """)
  }

  moved = Restaurant { ..restaurant, region_id: move.region_id }
  tx.save(access.restaurants_to_edit(mover.staff), restaurant, moved)
  moved
}
