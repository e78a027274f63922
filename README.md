# This Morning's Opening Checklist

This is an HTTP service that tells each restaurant in a franchise what it has to do to open today.
Headquarters sets the work for each region. Managers record their restaurant's equipment, its closed
days and the work that was done, and field inspectors grant temporary waivers.

From those records the service builds each morning's list. It also reports missed work, how long work
stayed overdue, and waivers that are about to end. A past day is always judged by what applied then.

## The words that it uses
- A **procedure** is a piece of work that headquarters asks for, such as boiling out a fryer. It's done
  either to each machine of one kind, or once for the whole restaurant.
- A **revision** is one version of a procedure. It gives the instructions, and the interval in days at
  which the work is done. If it's marked as **new work**, what was done under earlier ones doesn't count.
- A **rollout** puts a revision in force in one region from a given day, or withdraws the procedure
  there. The revision that's in force at a restaurant is its **standard**.
- A **job** is one procedure for one machine, such as boiling out the left fryer. If the procedure needs
  no machine, the restaurant has one job for it.
- A **task** is a job on one day's list. A manager ticks it off by recording a **completion**. If it's
  still to do when the day is over, it's a **miss**, and a run of a job's misses is an overdue **stretch**.
- A **waiver** lets a restaurant off a procedure for some days, and a **closure** records days when it's shut.
- A **lead time** gives a job that has never been done some days before it's first due. A **credit**
  vouches for earlier work that has no completion.

A day is over at midnight in the restaurant's own time zone, which can't be changed. There are no
opening hours.

## Running it
You need Stet, Postgres 14 or later and, for this example, openssl and curl 7.82 or later. Create an empty
database, and export its address as DATABASE_URL, in the form `postgres://USER:PASSWORD@HOST/DATABASE`.
The service creates its own tables.

These commands build the server, start it and wait until it answers. It listens on 127.0.0.1:8080, unless
you set HOST or PORT. Whoever has ADMIN_TOKEN signs in as headquarters. If the server doesn't start,
server.log says why.

```sh
stet build
export ADMIN_TOKEN=$(openssl rand -hex 16)
tmp/main 2> server.log &
curl -s -o /dev/null --retry 60 --retry-delay 1 --retry-connrefused 127.0.0.1:8080/healthz
```

Run these next, in the same shell. They roll out a boil-out every 14 days, open a restaurant with two
fryers, tick off the left one and ask for this morning's list.

```sh
api() { curl -sS "127.0.0.1:8080$1" -H "Authorization: Bearer $ADMIN_TOKEN" ${2:+--json} ${2:+"$2"}; echo; }
today=$(TZ=America/Chicago date +%F)

api /regions '{"name": "Midwest"}'
api /equipment-kinds '{"name": "Fryer"}'
api /procedures '{"name": "Boil out", "kind_id": 1}'
api /procedures/1/revisions '{"instructions": "Drain, boil and rinse.", "every_days": 14}'
api /procedures/1/rollouts '{"region_id": 1, "revision": 1, "first_day": "'$today'"}'
api /restaurants '{"region_id": 1, "name": "Main Street", "time_zone": "America/Chicago", "first_day": "'$today'"}'
api /restaurants/1/machines '{"kind_id": 1, "name": "Left fryer", "first_day": "'$today'"}'
api /restaurants/1/machines '{"kind_id": 1, "name": "Right fryer", "first_day": "'$today'"}'
api /restaurants/1/completions '{"day": "'$today'", "procedure_id": 1, "machine_id": 1}'
api /restaurants/1/checklist
```

Each prints its reply, and the last is the list. Yours is on one line, and has today's date.

```json
{
  "day": "2027-01-08",
  "is_closed": false,
  "tasks": [
    {"procedure_id": 1, "procedure": "Boil out", "machine_id": 1, "machine": "Left fryer",
     "revision": 1, "instructions": "Drain, boil and rinse.", "every_days": 14,
     "status": "done", "due_on": "2027-01-08", "last_done_on": null},
    {"procedure_id": 1, "procedure": "Boil out", "machine_id": 2, "machine": "Right fryer",
     "revision": 1, "instructions": "Drain, boil and rinse.", "every_days": 14,
     "status": "to_do", "due_on": "2027-01-08", "last_done_on": null}
  ],
  "upcoming": []
}
```

`last_done_on` is null because neither job was done before that day. Tomorrow the left fryer's job will be
under `upcoming`, since it isn't due again for 14 days. To stop the server, run `kill $!`.

## How far you can rely on it
The rules that judge a day are proved, for any records that they're given. Nothing is missed before its
standard arrives, a task is on a list only once, and records for later days don't change a job's status
on a finished day. Postgres also refuses most writes that would change a finished day.

The rest is only tested. That includes reading the right records from the database, who may see or do
what, and the report on ending waivers. [The full account](#whats-proved-checked-and-tested) is below.

## Routes
Requests and replies are JSON, and each caller sends a bearer token. A field with a `?` is optional.
Dates are the restaurant's own, and a `last_day` is included. A write that's repeated within a day
with the same `Idempotency-Key` gets the first reply, except that a token is issued afresh each time.

| Headquarters | Body |
|-|-|
| `POST /regions`, `POST /equipment-kinds` | `name` |
| `POST /restaurants` | `region_id`, `name`, `time_zone`, `first_day` |
| `PUT /restaurants/:id/region` | `region_id`. It moves the restaurant there |
| `POST /accounts` | `name` and `role`: `headquarters`, `manager` with a `restaurant_id`, or `inspector` with a `region_id` |
| `POST` or `DELETE /accounts/:id/token` | None. It issues a new token, or revokes the one there is |
| `POST /procedures` | `name`, `kind_id?`. With no kind, it's done once for the whole restaurant |
| `POST /procedures/:id/revisions` | `instructions`, `every_days` (1 is daily), `lead_days?`, `is_new_work?` |
| `POST /procedures/:id/rollouts` | `region_id`, `first_day`, `revision` (null withdraws the procedure) |
| `DELETE /rollouts/:id` | None. It cancels one that hasn't begun |

| Under `/restaurants/:id` | Who | Body |
|-|-|-|
| `POST /machines` | Manager | `kind_id`, `name`, `first_day`, `replaces_id?` |
| `POST /closures` | Manager | `first_day`, `last_day` (null for no end), `reason` |
| `PUT /machines/:id/last-day`, `PUT /closures/:id/last-day` | Manager | `last_day` (null for no end) |
| `POST /completions` | Manager | `day`, `procedure_id`, `machine_id?` |
| `DELETE /completions/:id` | Manager | None. It undoes one of today's |
| `POST /waivers` | Inspector | `procedure_id`, `first_day`, `last_day`, `reason`, `machine_id?` (without it, every machine) |
| `POST /waivers/:id/revoke` | Inspector | None |
| `POST /credits` | Inspector or headquarters | `procedure_id`, `machine_id?`, `revision` (the one that the work met), `done_on`, `reason` |
| `POST /credits/:id/revoke` | Inspector or headquarters | None |

Headquarters may also do what a manager does. A `GET` of each collection above lists it as `items`,
in pages of up to 200, or `?limit=`: send the reply's `next` as `?after=`. Completions also take `?day=`.
Everyone can read the regions and the standards, and only headquarters the accounts.

A `GET` with a query name that its route doesn't take gets 400, with the `code` `unknown_name` and that
name as its `field`. `/healthz` ignores its query.

Account 1 is the admin, whose token only ends when you change ADMIN_TOKEN. The token routes refuse it
with 409.

| Anyone who can see the restaurant | Reply |
|-|-|
| `GET /restaurants/:id/checklist?day=` | That day's `tasks`, each `to_do`, `done`, `waived` or `missed`, and the `upcoming` jobs that aren't due yet. It's today's by default |
| `GET /restaurants/:id/reports/missed?first_day=&last_day=` | Each task that was `missed` on each day, and what was `excused` on the same days. If there's a `next_day`, send it as `first_day` for the rest |
| `GET /restaurants/:id/reports/overdue?first_day=&last_day=` | The `stretches` of misses that were running in that period, each from its start, with its `outcome`: `done`, `credited`, `lapsed`, or null if it was still open |
| `GET /reports/ending-waivers?within_days=` | The waivers that end that soon (7 days by default) at all of the caller's restaurants, each with its `machine`'s name or null, and whether it `is_renewed` |

The first two reports cover the last 30 days by default, and at most 92. A request that the rules
refuse gets 409 with a `code`, such as `day_is_over`. The next sections and NOTES.md have those rules.

## Moving a restaurant
The new region's inspectors take over at once, with all of the restaurant's records, and the old
region's no longer see it. It follows the new region's rollouts from its own next day, even if that
means an older revision. Today and earlier days are still judged by the region that it followed then.
It keeps its managers, machines, closures, completions, waivers and credits. It can be moved again or
moved back, and a day's last move counts.

## Waivers
A new waiver covers at most 366 days, counting its first and last, and a longer one gets 400. To renew
one, grant another.

The report on ending waivers leaves out one that has nothing left to waive. Take the later of its first
day and the restaurant's today. It's left out while either of these is so, by what's recorded so far:
- Its procedure has no standard at that restaurant on that day or any later one.
- Its procedure is for equipment, and no machine that it covers is in service on that day or any later one.

The restaurant's own list still has it, and it still counts toward another's `is_renewed`.

## Lead times and credits
A job with no history is `upcoming` until `lead_days` after the first day on which its work applied to
that machine, or to the restaurant if it needs none. That's from 0, the default, to `every_days`.
A replacement starts with no history, so it gets a lead time of its own.

A credit vouches for earlier work, such as a logbook's entry or a forgotten tick. Its `done_on` has to
be before today (409 `day_not_over`), and the job needn't apply yet. It counts for its own machine
under each revision of the same work, from its `first_day`, when it's recorded, through any `last_day`,
when it's revoked. On those days `last_done_on` is the latest of the credits and the earlier
completions, and the next due date runs from it. Finished days don't change, so earlier misses stay.

A credit never adds a task to the day on which it's recorded. If an old one ends a lead time, the job
is due from the next day. A stretch that would have gone on but for that day's credits is `credited`.

## Work that's excused on its own day
A day can be closed while it runs, and a machine can be taken out of it. Neither is a miss, but once
the day is over, the missed report lists them as `excused`, whether or not any work was due:
- Each day that was open at some moment while it ran, and closed when it ended.
- Each machine that was in service at some moment of a day, and out of it when it ended.

An entry has `day`, `machine_id` and `machine` (both null for a closed day), and the `recorded_by` and
`recorded_at` of the last request that closed the open day or took the machine out. They're in order
of day, then the closed day, then machine id. There's none for what was arranged before the day began,
was reversed before it ended, or was closed by headquarters afterward. Nor is there one before the
restaurant's first day.

## A machine's last day
A machine that's recorded with a `replaces_id` is a replacement, or an order until it arrives. It ends
the old machine's service on its eve, which is the day before its own first day.

Giving a machine the last day that it already shows, null included, gets 200 and changes nothing, then
or later.

To take a last day back, change it to the one that the machine would have if no manager had ever given
it any. That's the eve of the first machine that's coming in its place, or null if none is. None of its
replacements is overruled after that, so calling them off keeps it in service. The refusals
`day_is_over` and `work_recorded` still apply. If the machine already shows that day, give it null
first.

Any other last day is the manager's own, and overrules the machine's replacements so far, even if it's
later. Null means no end, so **null keeps a replaced machine in service** beside its replacement. A
call-off, which is a last day before the first, is always the manager's own, whatever the machine shows
or would have.

## Calling off or swapping a replacement
To call a replacement off, give it a `last_day` before its `first_day`. If nothing takes its place, the
old machine gets the last day that it would have had if that replacement had never been recorded, and
keeps its completions, due dates and waivers. A last day that a manager gave it still counts, and so
do other replacements. If the replacement is later given a last day that lets it arrive, it counts as
newly recorded. Removing one that did arrive doesn't bring the old machine back.

To swap an order, record another machine as replacing it. That calls it off, unless the other comes
later, and then you call it off yourself, before or after. While a replacement is called off, each
machine that replaces it takes its place, down a chain of any length. So the old machine ends on the
eve of the first that's coming. If a manager has overruled the replacement by giving the old machine
a last day, nothing that takes its place changes that day. The refusals `day_is_over` and then
`work_recorded` apply to each machine whose last day would change, and a refusal changes nothing.

## Limits
- A restaurant can have 1,000 machines, 10,000 closures, 10,000 waivers and 10,000 credits, including
  past ones.
- An interval is at most 3,660 days, and the report on ending waivers looks at most 366 days ahead.
- `/healthz` doesn't look at the database, so it says 200 even while that's unreachable.
- An order that another displaced, and that was then called on again, can refuse to be called off once
  the other machine has come. It gets 409 `day_is_over`, since the other would take its place and end the
  old machine's service on a day that's over. Give the old machine a last day first, other than the one
  that it shows.
- Postgres lets a revision be deleted and inserted again in one statement, which changes finished days.
  No route does that.

## What's proved, checked and tested
### Proved
These hold for any records that the rules are given, in each call that returns:
- A day is judged by the latest rollout that had begun by then. Nothing is missed before a standard
  arrives, or on a machine that wasn't there.
- A job that applies is due unless it's in its lead time, or the same work was done within that day's
  interval, by a completion or a credit that counts. A completion ends a lead time early. So does a
  credit, from its second day and while it counts.
- A task is missed exactly if it was due, its day is over, and it was neither closed nor waived.
- No task is done without a completion, or closed or waived without a record of it. On the day that
  it's recorded, a credit either leaves its job's status alone or makes it not due.
- A job has only its own machine's completions and credits, so a replacement starts with none. It has
  only the waivers of its procedure that name its machine or no machine.
- Once a job is due, its due date is the first day since which that work has been due without a break.
- Records for later days, including a credit's recording or revoking, don't change a job's standard,
  status, due date or last day done on a finished day.
- From the day that a move takes effect, a procedure has the new region's standard, or none if that
  region has none. Earlier days keep theirs.
- A day's `tasks` have each job that was done, or was due on an open day, exactly once, and no other.
  Each shows its job's status, revision and interval on that day.
- A page of the missed report has each of the period's misses before its `next_day` once, and nothing
  else. Of the `excused` entries that were read, it has exactly those whose day is over and before
  any `next_day`.
- Each of a job's misses in a period is in exactly one of its stretches. A stretch has its first and
  last miss, the exact number of its misses, and the standard of the last. It ends when its work is
  done or stops being due. It's `credited` exactly if it would have gone on without that day's new
  credits.
- A stretch that began before the period is given from its start, provided that each completion was of
  the work that applied on its day. A rollout or a move that's held up across midnight can break that
  (see NOTES.md).
- The check that routes make on a machine's or a closure's new last day never lets a finished day in
  or out, and always lets one that's running be stopped as of today. The check on a new record's date
  refuses exactly the days that are over.

The steps on either side of these rules are only tested:
- Before them, the server finds today's date, reads enough of the history and files each record under
  its job. It also finds each move's day and region, and applies the moves in order.
- After them, it puts each task's names, instructions and dates in the list, gathers the jobs' stretches
  into a report, and writes the JSON.
- Each route has to make its check on a date. A rollout and a credit have checks of their own, which
  aren't proved.

### Checked by Postgres on each write
These hold whichever route or program makes the change:
- A task is completed at most once a day. No procedure, revision, rollout or completion is edited, and
  nor is a restaurant's time zone or first day. No record of a region that it left is edited or deleted.
- A machine's `last_day` is the earliest of the manager's and the eve of each replacement that still
  counts, including those that take a called-off one's place.
- A day has at most one `excused` entry for its closing and one for each machine, and none is edited.
- A lead time is from 0 to its interval. A credit's `done_on` is before its `first_day`, and neither
  its `done_on` nor its revision is edited.
- Nobody adds or deletes a finished day's completion or `excused` entry, a restaurant whose first day
  is over, or a rollout that had begun at any restaurant while it followed that region. Nobody changes
  the region that a restaurant follows on a day that has begun.
- No machine, closure, waiver or credit gains or loses a finished day, or is moved to another
  restaurant, kind or job. The exception is a new closure whose `recorded_by` is headquarters.

The last two back up the routes' own checks, which turn at midnight. Postgres's day turns two hours
later, in case its clock or its time zones differ from the server's. If it lacks a restaurant's zone,
it goes by UTC-12. These checks don't stop a `truncate`, a change of a machine's name, a revision that's
deleted and inserted again, or an owner who disables a trigger. No route does any of those. To load
history, disable the `…_is_not_backdated` triggers, as test/old_restaurants.py does.

### Only tested
Everything else is only tested. That includes reading the records, writing the replies, which revisions are
the same work, due dates still to come, that `upcoming` leaves no job out, the report on ending waivers,
the routes' refusals, which replacements a manager has overruled, that each `excused` entry is written,
and who may call or see what. Only the routes write those entries, so a change made in SQL gets none.
- One test makes weeks of random changes through the server, including lead times, credits and moves,
  and compares every past list and report with a diary that's written a day at a time.
- Another calls replacements off and on at random, and compares each last day and refusal with a model.
  A third checks that an order which is called off at once changes no last day, and a fourth that
  swapping one for another that's no later brings no machine back.
- Two restaurants get the same random requests, and have to stay alike while one also confirms its last
  days, or gives wrong ones and takes them back.
- The report on ending waivers is compared with a restaurant's own lists, through random rollouts, moves
  and machines. Waivers of random dates test the limit of 366 days, which Postgres doesn't check.
- Every `GET` route is sent the query names of all the others, and may ignore none.
- A watcher looks at a restaurant after each of many random requests, and `excused` has to match what
  they saw leave each day.
- Each role's token is revoked and replaced while one of its writes is still being sent.
- Every route is called in every role, and from another region. Within a region, a neighbor's records
  don't count, and no reply to a manager depends on what they say. Ids are counted across the
  franchise, so their gaps do show how many records others have.
- A script runs the built server on ten years of records, with up to 10,000 credits for one job and 240
  moves for one restaurant. Another moves a restaurant while its old inspector's request is held up.

## Upgrading from an older build
A new database needs none of this.

**Stop every older build before you upgrade.** The new one migrates the database as it starts. A build
that lacks the migration `create_excuse`, `add_revision_lead_days`, `create_credit` or `create_departure`
won't start after that, but nothing stops one that's still running. Depending on its age, it would judge
a moved restaurant's past by its new region, ignore lead times and credits, and write no `excused`
entries. Postgres would also refuse its swaps, and the last days that managers give through it.

The records that older builds saved are treated as follows.
- **Older records of replacements.** Builds before the migration `add_machine_given_last_day` didn't keep
  a replaced machine's earlier last day. If a last day that they left is the eve of a replacement that
  isn't called off, the machine is taken to have had none of its own. Any other counts as a manager's, so
  what was already called off stays as it is. If such a build was left running after that migration,
  `keep_stray_last_days` keeps each last day that no replacement explains, as a manager's.
- **Older swaps.** A machine that was swapped in before the migration `add_machine_stand_in_day` takes
  nobody's place, and only ends the service of the machine that it names. That's one that then replaced
  a called-off replacement, or was to arrive before the replacement that it replaced. So no saved last
  day changes. If such a swap brought an old machine back, give that machine a last day.
- **Overruled orders.** Older builds forgot that an order was overruled if it was called off while already
  off. If you swap such an order, give the old machine its last day again.
- **Confirmed last days.** Older builds saved a confirmed last day as the manager's own. To take it back,
  give the machine null, and then that day again.
- **Revisions.** Each one from before `add_revision_lead_days` has a lead time of 0.
- **Excused work.** There are no `excused` entries from before `create_excuse`.
- **Waivers.** One that covers more than 366 days keeps its days, and can be revoked.
- **A second admin token.** If an older build issued one, `DELETE /accounts/1/token` revokes it.
