// A slow model of one restaurant's machines, for tests. It stores no last day. It keeps all that it
// was told of each machine, and reads that through. For a replacement that isn't coming, it reads
// the machines that are coming in its place.

pub const no_end = 999

type Entry = given_last_day(Int) | replaced_by(Int)

pub type Appliance {
  pub readonly id: Int,
  pub readonly kind: Int,
  pub readonly first: Int,
  pub readonly replaces: Int?,
  entries: List<Entry> = [],
}

pub fn Appliance.was_given_last_day(self) -> Bool {
  @entries.any(entry => entry is :given_last_day(_))
}

pub type Fleet { pub readonly appliances: List<Appliance> }

pub fn Fleet.new() -> Fleet { Fleet { appliances: [] } }

fn Fleet.place(self, id: Int) -> Int {
  @appliances.find_where(appliance => appliance.id == id) else panic("it was added")
}

pub fn Fleet.last(self, id: Int) -> Int { @last_after(@appliances[@place(id)].entries) }

fn Fleet.last_after(self, entries: [Entry]) -> Int {
  var last = no_end
  for entry in entries {
    match entry {
      :given_last_day(day) => last = day
      :replaced_by(order) => for other in @deliveries(order) {
        last = min(last, @appliances[@place(other)].first - 1)
      }
    }
  }

  last
}

// The machine itself, or while it's called off, those that take its place.
fn Fleet.deliveries(self, id: Int) -> List<Int> {
  if @arrives(id) { return [id] }
  @appliances.filter(other => other.replaces == id).flat_map(other => @deliveries(other.id))
}

pub fn Fleet.is_there(self, id: Int, day: Int) -> Bool {
  @appliances[@place(id)].first <= day <= @last(id)
}

pub fn Fleet.arrives(self, id: Int) -> Bool { @is_there(id, @appliances[@place(id)].first) }

pub fn Fleet.add(edit self, id: Int, kind: Int, first: Int, replaces: Int? = none) {
  @appliances.push(Appliance { id, kind, first, replaces })
  if replaces is some(replaced) { @note(replaced, :replaced_by(id)) }
}

// A replacement that's called on again is noted afresh, so that it counts as newly recorded.
pub fn Fleet.give(edit self, id: Int, last: Int) {
  was_coming = @arrives(id)
  if was_coming and last == @last(id) { return }

  // To take a last day back is to forget that any was given.
  place = @place(id)
  orders = @appliances[place].entries.filter(entry => entry is :replaced_by(_))
  if last >= @appliances[place].first and last == @last_after(orders) {
    @appliances[place].entries = orders
  } else {
    @note(id, :given_last_day(last))
  }

  if not was_coming and @arrives(id) and @appliances[place].replaces is some(replaced) {
    @note(replaced, :replaced_by(id))
  }
}

// A repeated entry moves to the end. Keeping both would make long chains too slow to read.
fn Fleet.note(edit self, id: Int, entry: Entry) {
  place = @place(id)
  @appliances[place].entries.retain(earlier => earlier != entry)
  @appliances[place].entries.push(entry)
}
