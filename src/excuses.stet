// What was taken off a day while it ran. A closure or a machine only says how the day ended, so
// each request that changes today leaves a note here.
import json { Json }
import sql { Row }
import time { Date }
import server/db { Tx }
import ./access { Manager, Viewer }

// With no machine, the day was closed.
pub data Excuse is Row {
  day: Date,
  machine_id: Int?,
  machine: Text?,
  recorded_by: Int,
  recorded_at: Moment,
}

Excuse is Json { writes_null = true }

// Notes that this request took a machine out of today, or put it back. With no machine, it closed
// the day or reopened it.
pub fn note_change(manager: Manager, edit tx: Tx, machine_id: Int?, is_excused: Bool) {
  (viewer, excuses) = (manager.viewer, access.excuses_to_edit(manager))
  if viewer.today < viewer.first_day { return }
  tx.execute("""
    delete from {excuses} where day = {viewer.today} and machine_id is not distinct from {machine_id}
    """)

  if is_excused {
    tx.execute("""
      insert into {excuses} (restaurant_id, day, machine_id, recorded_by)
      values ({viewer.restaurant_id}, {viewer.today}, {machine_id}, {viewer.user.id()})
      """)
  }
}

// These may include today's, which can still change.
pub fn load(viewer: Viewer, edit tx: Tx, first: Date, last: Date) -> List<Excuse> {
  tx.all<Excuse>("""
    select excuse.day, excuse.machine_id, machine.name as machine, excuse.recorded_by,
      excuse.recorded_at
    from {access.excuses(viewer)}
    left join {access.machines(viewer)} on machine.id = excuse.machine_id
    where excuse.day between {first} and {last}
    order by excuse.day, excuse.machine_id nulls first
    """)
}
