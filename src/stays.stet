// Works out which region a restaurant followed on each day, from its departures. This is a part of
// access because it reads that whole table.
part of access

// A run of days on which a restaurant follows one region. The one in its present region has no last
// day, and may not have begun.
pub data Stay is Row {
  restaurant_id: Int,
  region_id: Int,
  time_zone: Text,
  first_day: Date,
  last_day: Date?,
}

pub fn stays(viewer: Viewer) -> sql.Rows<Stay> { stays_of(restaurant(viewer)) }

// The stays of all of the caller's restaurants, without any days before `since`.
pub fn stays_since(user: User, since: Date?) -> sql.Rows<Stay> {
  stays_of(restaurants(user), since)
}

pub fn stays_anywhere(_: Headquarters) -> sql.Rows<Stay> {
  stays_of(Restaurants.rows().read_only())
}

// Postgres's own guards read the view `stay`, but a statement here may not name a view.
fn stays_of(sites: sql.Rows<Restaurants>, since: Date? = none) -> sql.Rows<Stay> {
  departures = Departures.rows().read_only()
  """
    select restaurant.id as restaurant_id, ending.region_id, restaurant.time_zone, ending.last_day,
      coalesce(ending.after_day + 1, greatest(restaurant.first_day, {since})) as first_day
    from {sites}, lateral (
      select ends.region_id, ends.last_day, lag(ends.last_day) over (order by ends.last_day) as after_day
      from (
        select departure.region_id, departure.last_day from {departures}
        where departure.restaurant_id = restaurant.id
          and departure.last_day >= greatest(restaurant.first_day, {since})
        union all
        select restaurant.region_id, null::date) ends) ending
    """
}
