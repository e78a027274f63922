// The restaurant that most tests of machines, credits and waivers start from.
import json
import server/scenarios { Reply }
import ./scenes { Shop, admin, created, march, roll_out, summary }

// It's in the region North, and has had one fryer, Old, since March 1. `fryer` is that kind of
// equipment. Its procedures are Oil, a daily oil test, and Boil, a boil-out every 14 days.
pub data Kitchen { shop: Shop, fryer: Int, oil: Int, boil: Int, old_fryer: Int }

// Which of those procedures North has had since January.
pub type Duties = oil | boil | oil_and_boil

// `lead_days` is the boil-out's, and `first_day` is the restaurant's.
pub fn with_kitchen(
  duties: Duties,
  lead_days: Int? = none,
  time_zone: Str = "UTC",
  first_day: Str = "2027-03-01",
  scene: fn(Kitchen),
) {
  scenes.with_server(() => {
    (north, fryer) = (scenes.new_region("North"), scenes.new_kind("Fryer"))
    oil = scenes.new_procedure("Oil", 1, fryer)
    body = json.object().put("name", "Boil").put("kind_id", fryer).finish()
    boil = created(admin().post("/procedures", body))
    _ = created(scenes.revise(boil, 14, lead_days: lead_days))
    if duties is :oil | :oil_and_boil { _ = created(roll_out(oil, north, 1, "2027-01-01")) }
    if duties is :boil | :oil_and_boil { _ = created(roll_out(boil, north, 1, "2027-01-01")) }

    shop = scenes.shop_in(north, "North", time_zone, first_day)
    old_fryer = created(shop.install(fryer, march(1), name: "Old"))
    scene(Kitchen { shop, fryer, oil, boil, old_fryer })
  })
}

// ## The boil-out

// Rolls out the revision that's in the reply.
pub fn Kitchen.receive(self, revision: Reply, first_day: Str) {
  _ = created(roll_out(@boil, @shop.region_id, revision.int_at("revision"), first_day))
}

// The inspector credits Old under revision 1. Returns the credit's id.
pub fn Kitchen.credit(self, done_on: Str) -> Int {
  created(@shop.credit(@boil, @old_fryer, done_on))
}

// ## Replacements

// A replacement, and the day of March on which it's to arrive.
pub data Order { id: Int, first: Int }

// Records a replacement for Old.
pub fn Kitchen.order(self, name: Str = "New", first: Int = 3) -> Order {
  Order { id: created(@shop.install(@fryer, march(first), @old_fryer, name)), first }
}

// Records a replacement for that order.
pub fn Kitchen.swap(self, order: Order, name: Str, first: Int) -> Order {
  Order { id: created(@shop.install(@fryer, march(first), order.id, name)), first }
}

// Gives a machine a last day, which has to be accepted.
pub fn Kitchen.give(self, id: Int, last_day: Text?) {
  expect @shop.set_last_day(id, last_day).status() == 200
}

pub fn Kitchen.call_off(self, order: Order) { @give(order.id, march(order.first - 1)) }

// As in "Old 2027-03-02; New".
pub fn Kitchen.last_days(self) -> Text {
  summary(@shop.manager.get("{@shop.path}/machines"), "items", ["name", "last_day"])
}
