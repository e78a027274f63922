#!/usr/bin/env python3
"""Runs the built server on ten years of records, which are written straight to its database.

Restaurant 1 is a busy one. Restaurant 2 is at every quota, and has never done any work.
Restaurant 3 has as many machines, and has done every job on each of the last 92 days.
Restaurant 4 fills its quota with one chain of replacements, which are all due tomorrow.
Restaurant 5 has lead times, 1,000 machines and 10,000 revoked credits, and has never done any work.
Restaurant 6 has lead times too, and fills its quota of credits on one job.
Then restaurants 1 and 5 are given ten years of moves.
Restaurant 7 has 999 orders for one machine, and 10,000 waivers for kinds of machine that it lacks.
"""
import datetime, json, os, subprocess, time, urllib.request

TOKEN = "a token for this script alone"
URL = os.environ["URL"]

# A zone where it's about noon, so that the date doesn't change during the run.
now = datetime.datetime.now(datetime.timezone.utc)
zone = f"Etc/GMT{now.hour - 12:+d}"
today = now.date()


def ago(days):
    return (today - datetime.timedelta(days)).isoformat()


# Each of 20 kinds has 3 procedures, which are done every 1, 7 and 30 days and revised each year.
RECORDS = f"""
insert into region (name) values ('North');
insert into restaurant (region_id, name, time_zone, first_day)
  select 1, 'Number ' || n, '{zone}', '{ago(3650)}' from generate_series(1, 4) n;
insert into equipment_kind (name) select 'Kind ' || n from generate_series(1, 20) n;
insert into procedure (name, kind_id) select 'Job ' || n, n / 3 + 1 from generate_series(0, 59) n;
insert into revision (procedure_id, revision, work, instructions, every_days)
  select id, n, 1, repeat('x', 4000), (array[30, 1, 7])[id % 3 + 1]
  from procedure, generate_series(1, 10) n;
insert into rollout (region_id, procedure_id, revision, first_day)
  select 1, procedure_id, revision, date '{ago(3650)}' + 365 * (revision::int - 1) from revision;
insert into machine (restaurant_id, kind_id, name, first_day)
  select (n + 1900) / 1000, n % 20 + 1, 'Machine ' || n, '{ago(3650)}'
  from generate_series(0, 2099) n order by n;

-- Each replaces the one before, so all but the last are called off.
insert into machine (restaurant_id, kind_id, name, first_day, last_day, stand_in_day, replaces_id)
  select 4, 1, 'Order ' || n, '{ago(-1)}', case when n < 999 then date '{today}' end,
    case when n between 2 and 998 then date '{ago(-1)}' end, nullif(2099 + n, 2100)
  from generate_series(1, 999) n order by n;

-- All of the work, on time, until 10 days ago.
insert into completion (restaurant_id, procedure_id, machine_id, day, revision, recorded_by)
  select 1, procedure.id, machine.id, date '{today}' - n, 1, 1
  from machine join procedure using (kind_id), generate_series(10, 3650) n
  where restaurant_id = 1 and (n - 10) % (array[30, 1, 7])[procedure.id % 3 + 1] = 0;

insert into completion (restaurant_id, procedure_id, machine_id, day, revision, recorded_by)
  select 3, procedure.id, machine.id, date '{today}' - n, 1, 1
  from machine join procedure using (kind_id), generate_series(0, 91) n where restaurant_id = 3;

-- Every other day until 100 days ago is closed, several times over.
insert into closure (restaurant_id, first_day, last_day, reason, recorded_by)
  select 2, day, day, 'Snow', 1
  from (select date '{ago(3650)}' + n % 1775 * 2 as day from generate_series(1, 10000) n) days;

-- As many entries as a report can have: each day, and each machine once.
insert into excuse (restaurant_id, day, recorded_by)
  select 3, date '{today}' - n, 1 from generate_series(1, 3650) n;
insert into excuse (restaurant_id, day, machine_id, recorded_by)
  select 3, '{ago(1)}', id, 1 from machine where restaurant_id = 3;

insert into waiver (restaurant_id, procedure_id, first_day, last_day, reason, granted_by)
  select 2, n % 60 + 1, '{ago(0)}', date '{today}' + n % 300, 'Parts', 1
  from generate_series(1, 10000) n;
insert into waiver (restaurant_id, procedure_id, machine_id, first_day, last_day, reason, granted_by)
  select 4, 1, id, '{today}', '{today}', 'Parts', 1
  from machine, generate_series(1, 10) where restaurant_id = 4;
analyze restaurant, procedure, revision, rollout, machine, completion, closure, excuse, waiver;
"""

# These are loaded last, so their machines' ids begin at 3101. Each lead time is the whole interval.
CREDITED_RECORDS = f"""
insert into region (name) values ('South');
insert into restaurant (region_id, name, time_zone, first_day)
  select 2, 'Number ' || n, '{zone}', '{ago(3650)}' from generate_series(5, 6) n;
insert into revision (procedure_id, revision, work, instructions, every_days, lead_days)
  select procedure_id, revision + 10, 1, instructions, every_days, every_days from revision;
insert into rollout (region_id, procedure_id, revision, first_day)
  select 2, procedure_id, revision + 10, first_day + 1 from rollout;
insert into machine (restaurant_id, kind_id, name, first_day)
  select 5 + n / 1000, n % 20 + 1, 'Machine ' || n, '{ago(3650)}'
  from generate_series(0, 1000) n order by n;

-- Each excuses a weekly job for one day.
insert into credit (restaurant_id, procedure_id, machine_id, revision, done_on, reason, recorded_by,
    first_day, last_day, revoked_by)
  select 5, kind_id * 3 - 1, id, 1, day - 1, repeat('x', 4000), 1, day, day, 1
  from machine, (select date '{today}' - 10 * n as day from generate_series(1, 10) n) days
  where restaurant_id = 5;

-- Some are recorded on nearly every day, and all are too old to excuse anything.
insert into credit (restaurant_id, procedure_id, machine_id, revision, done_on, reason, recorded_by,
    first_day)
  select 6, 3, 4101, 1, '{ago(4000)}', repeat('x', 4000), 1, date '{today}' - n % 3640
  from generate_series(1, 9999) n;
analyze restaurant, revision, rollout, machine, credit;
"""

# East has other work. Restaurant 1 has spent one day of each 30 there, and did none of it.
# Restaurant 5 has spent every other year in North.
MOVED_RECORDS = f"""
insert into region (name) values ('East');
insert into revision (procedure_id, revision, work, instructions, every_days)
  select id, 21, 21, repeat('x', 4000), 7 from procedure;
insert into rollout (region_id, procedure_id, revision, first_day)
  select 3, id, 21, '{ago(3650)}' from procedure;
alter table departure disable trigger departure_ends_present_stay;
insert into departure (restaurant_id, region_id, last_day)
  select 1, 1 + 2 * away, date '{today}' - 30 * n + away
  from generate_series(1, 120) n, generate_series(0, 1) away;
insert into departure (restaurant_id, region_id, last_day)
  select 5, 2 - n % 2, date '{today}' - 360 * n from generate_series(1, 10) n;
alter table departure enable trigger departure_ends_present_stay;
analyze revision, rollout, departure;
"""

# Its machines' ids begin at 4102. Only the last waiver is for their kind.
OVERORDERED_RECORDS = f"""
insert into region (name) values ('West');
insert into restaurant (region_id, name, time_zone, first_day) values (4, 'Number 7', '{zone}', '{today}');
insert into rollout (region_id, procedure_id, revision, first_day)
  select 4, procedure_id, revision, first_day from rollout where region_id = 1;
insert into machine (restaurant_id, kind_id, name, first_day, last_day, replaces_id)
  select 7, 1, 'Order ' || n, date '{today}' + n, case when n = 0 then date '{today}' end,
    case when n > 0 then 4102 end
  from generate_series(0, 999) n order by n;
insert into waiver (restaurant_id, procedure_id, first_day, last_day, reason, granted_by)
  select 7, case when n < 10000 then n % 57 + 4 else 1 end, '{today}', '{today}', 'Parts', 1
  from generate_series(1, 10000) n order by n;
analyze restaurant, rollout, machine, waiver;
"""

# Postgres checks a whole table's foreign keys much faster than it checks each new row's.
DROP_KEYS = r"""
create temp table dropped as select conname, pg_get_constraintdef(oid) as definition
  from pg_constraint where conrelid = 'completion'::regclass and contype = 'f';
select format('alter table completion drop constraint %I', conname) from dropped \gexec
"""
RESTORE_KEYS = r"""
select format('alter table completion add constraint %I %s', conname, definition) from dropped \gexec
"""


def call(path, body=None, method=None, token=TOKEN):
    headers = {"authorization": f"Bearer {token}", "content-type": "application/json"}
    data = json.dumps(body).encode() if body else None
    started = time.monotonic()
    request = urllib.request.Request(URL + path, data, headers, method=method)
    with urllib.request.urlopen(request) as reply:
        content = reply.read()
    print(f"{time.monotonic() - started:6.2f} s {len(content):9} bytes  {path}", flush=True)
    return json.loads(content)


def load_records(records):
    """The database refuses records for days that are over, so this lifts those rules meanwhile."""
    def switch(how):
        tables = ["restaurant", "rollout", "machine", "completion", "excuse", "credit"]
        return "".join(f"alter table {t} {how} trigger {t}_is_not_backdated;" for t in tables)

    psql = ["psql", "-q", "-v", "ON_ERROR_STOP=1", os.environ["DATABASE_URL"]]
    statements = switch("disable") + records + switch("enable")
    subprocess.run(psql, input=statements, text=True, check=True)


def wait_until_up():
    for _ in range(300):
        try:
            return urllib.request.urlopen(URL + "/healthz").close()
        except OSError:
            time.sleep(0.1)
    raise SystemExit("the server didn't start")


def check_busy_restaurant():
    checklist = call("/restaurants/1/checklist")
    assert (len(checklist["tasks"]), len(checklist["upcoming"])) == (200, 100)
    report = call(f"/restaurants/1/reports/missed?first_day={ago(91)}")
    assert len(report["missed"]) == 100 * 9 + 100 * 3 and report["next_day"] is None
    stretches = call(f"/restaurants/1/reports/overdue?first_day={ago(91)}")["stretches"]
    assert [each["missed_days"] for each in stretches] == [9] * 100 + [3] * 100
    call("/restaurants/1/completions", {"day": ago(0), "procedure_id": 1, "machine_id": 1})
    assert len(call("/restaurants/1/completions")["items"]) == 200


def check_full_restaurant():
    assert len(call("/restaurants/2/checklist")["tasks"]) == 3000
    report = call(f"/restaurants/2/reports/missed?first_day={ago(91)}")
    assert len(report["missed"]) == 3000 and report["next_day"] == ago(90)
    stretches = call(f"/restaurants/2/reports/overdue?first_day={ago(91)}")["stretches"]
    assert [each["missed_days"] for each in stretches] == [3650 - 1775] * 3000
    assert len(call("/reports/ending-waivers?within_days=366")["items"]) == 200
    call("/restaurants/2/completions", {"day": ago(0), "procedure_id": 1, "machine_id": 101})


def check_diligent_restaurant():
    assert {task["status"] for task in call("/restaurants/3/checklist")["tasks"]} == {"done"}
    report = call(f"/restaurants/3/reports/missed?first_day={ago(91)}")
    assert report["missed"] == [] and len(report["excused"]) == 91 + 1000
    assert call(f"/restaurants/3/reports/overdue?first_day={ago(91)}")["stretches"] == []


def check_chain_of_replacements():
    def arriving():
        tasks = call(f"/restaurants/4/checklist?day={ago(-1)}")["tasks"]
        return {task["machine_id"] for task in tasks}

    def oldest_last_day():
        return call("/restaurants/4/machines?limit=1")["items"][0]["last_day"]

    # It comes a day sooner, which changes the last day of every other machine.
    last = {"kind_id": 1, "name": "Last", "first_day": ago(0), "replaces_id": 3099}
    assert call("/restaurants/4/machines", last)["id"] == 3100
    assert arriving() == {3100} and oldest_last_day() == ago(1)
    call("/restaurants/4/machines/3100/last-day", {"last_day": ago(1)}, "PUT")
    assert arriving() == {3099} and oldest_last_day() == ago(0)
    ending = call("/reports/ending-waivers?within_days=0")["items"]
    assert [each["machine"] for each in ending if each["restaurant_id"] == 4] == ["Order 999"] * 10


def check_many_credited_jobs():
    tasks = call("/restaurants/5/checklist")["tasks"]
    assert len(tasks) == 3000 and {task["due_on"] for task in tasks} == {ago(3648), ago(9), ago(3619)}
    assert len(call(f"/restaurants/5/reports/missed?first_day={ago(90)}")["missed"]) == 2000
    stretches = call(f"/restaurants/5/reports/overdue?first_day={ago(91)}")["stretches"]
    outcomes = [each["outcome"] for each in stretches]
    assert (outcomes.count("credited"), outcomes.count(None), len(outcomes)) == (9000, 3000, 12000)


def check_job_with_many_credits():
    def monthly(path, items):
        [found] = [each for each in call(f"/restaurants/6/{path}")[items] if each["procedure_id"] == 3]
        return found

    assert monthly("checklist", "tasks")["due_on"] == ago(3638)
    assert len(call(f"/restaurants/6/reports/missed?first_day={ago(91)}")["missed"]) == 91 * 3
    last = {"procedure_id": 3, "machine_id": 4101, "revision": 1, "done_on": ago(1), "reason": "x" * 4000}
    added = call("/restaurants/6/credits", last)
    assert monthly("reports/overdue", "stretches")["outcome"] == "credited"
    call(f"/restaurants/6/credits/{added['id']}/revoke", method="POST")
    assert monthly("checklist?day=9999-12-31", "tasks")["due_on"] == ago(-1)
    assert len(call("/restaurants/6/credits")["items"]) == 200


def check_often_moved_restaurant():
    assert call("/restaurants/1/region", {"region_id": 3}, "PUT")["region_id"] == 3
    tasks = call(f"/restaurants/1/checklist?day={ago(-1)}")["tasks"]
    assert [(task["due_on"], task["last_done_on"]) for task in tasks] == [(ago(-1), None)] * 300
    missed = call(f"/restaurants/1/reports/missed?first_day={ago(91)}")["missed"]
    assert sum(miss["revision"] == 21 for miss in missed) == 3 * 300
    assert len(call(f"/restaurants/1/reports/overdue?first_day={ago(91)}")["stretches"]) == 3 * 300 + 200
    call("/restaurants/1/completions", {"day": ago(0), "procedure_id": 2, "machine_id": 1})
    call("/procedures/1/rollouts", {"region_id": 3, "revision": None, "first_day": ago(-1)})


def check_large_moved_restaurant():
    call("/restaurants/5/region", {"region_id": 1}, "PUT")
    for day, revision in [(ago(0), 20), (ago(-1), 10)]:
        tasks = call(f"/restaurants/5/checklist?day={day}")["tasks"]
        assert [task["revision"] for task in tasks] == [revision] * 3000
    assert len(call(f"/restaurants/5/reports/overdue?last_day={ago(3200)}")["stretches"]) == 3000


def check_overordered_restaurant():
    # A mistake, taking it back, confirming that, and calling the first order off.
    for id, last_day in [(4102, None), (4102, ago(0)), (4102, ago(0)), (4103, ago(0))]:
        call(f"/restaurants/7/machines/{id}/last-day", {"last_day": last_day}, "PUT")
    assert call("/restaurants/7/machines?limit=1")["items"][0]["last_day"] == ago(-1)

    manager = call("/accounts", {"name": "Ann", "role": "manager", "restaurant_id": 7})
    token = call(f"/accounts/{manager['id']}/token", method="POST")["token"]
    ending = call("/reports/ending-waivers", token=token)["items"]
    assert [each["procedure_id"] for each in ending] == [1]


server = subprocess.Popen([os.environ["PROGRAM"]], env={**os.environ, "ADMIN_TOKEN": TOKEN})
try:
    wait_until_up()
    load_records(DROP_KEYS + RECORDS + RESTORE_KEYS)
    check_busy_restaurant()
    check_full_restaurant()
    check_diligent_restaurant()
    check_chain_of_replacements()
    load_records(CREDITED_RECORDS)
    check_many_credited_jobs()
    check_job_with_many_credits()
    load_records(MOVED_RECORDS)
    check_often_moved_restaurant()
    check_large_moved_restaurant()
    load_records(OVERORDERED_RECORDS)
    check_overordered_restaurant()
finally:
    server.terminate()
    server.wait()
