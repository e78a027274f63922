#!/usr/bin/env python3
"""Moves a restaurant while a request of its old inspector's is held up in the database.

This is a script because a scene's transaction can't hold a lock while other requests are made.
"""
import contextlib, json, os, subprocess, time, urllib.error, urllib.request
from concurrent.futures import ThreadPoolExecutor

ADMIN = "a token for this script alone"
PSQL = ["psql", "-qAt", "-v", "ON_ERROR_STOP=1", os.environ["DATABASE_URL"]]
NORTH, SOUTH = 1, 2
background = ThreadPoolExecutor()


def call(token, method, path, body=None):
    headers = {"authorization": f"Bearer {token}", "content-type": "application/json"}
    data = json.dumps(body).encode() if body else None
    request = urllib.request.Request(os.environ["URL"] + path, data, headers, method=method)
    with urllib.request.urlopen(request) as reply:
        return json.load(reply)


def wait_until(is_true):
    deadline = time.monotonic() + 30
    while not is_true():
        assert time.monotonic() < deadline, "it took too long"
        time.sleep(0.02)


def is_up():
    with contextlib.suppress(OSError), urllib.request.urlopen(os.environ["URL"] + "/healthz"):
        return True


def count_held_up():
    query = """select count(*) from pg_stat_activity
        where datname = current_database() and wait_event_type = 'Lock'"""
    return int(subprocess.check_output(PSQL + ["-c", query]))


@contextlib.contextmanager
def holding(statements):
    """Runs the statements, and keeps their locks until it commits at the end of the block."""
    with subprocess.Popen(PSQL, stdin=subprocess.PIPE, stdout=subprocess.PIPE, text=True) as psql:
        print(f"begin; {statements}; select 'held';", file=psql.stdin, flush=True)
        assert "held\n" in psql.stdout
        yield
        psql.communicate("commit;")
    assert psql.returncode == 0


def move_to(region_id):
    call(ADMIN, "PUT", "/restaurants/1/region", {"region_id": region_id})


def set_up():
    """Returns the token of North's inspector."""
    for name in ["North", "South"]:
        call(ADMIN, "POST", "/regions", {"name": name})
    site = {"region_id": NORTH, "name": "Main Street", "time_zone": "UTC", "first_day": "9000-01-01"}
    call(ADMIN, "POST", "/restaurants", site)
    call(ADMIN, "POST", "/procedures", {"name": "Mop"})
    call(ADMIN, "POST", "/procedures/1/revisions", {"instructions": "Mop it.", "every_days": 1})
    call(ADMIN, "POST", "/accounts", {"name": "Ann", "role": "inspector", "region_id": NORTH})
    return call(ADMIN, "POST", "/accounts/2/token")["token"]


def check_nothing_is_saved_after_a_move(inspector, path, body):
    def move_and_look():
        move_to(SOUTH)
        return call(ADMIN, "GET", path)["items"]

    with holding("select id from procedure for update; select id from revision for update"):
        write = background.submit(call, inspector, "POST", path, body)
        wait_until(lambda: count_held_up() == 1)
        seen = background.submit(move_and_look)
        wait_until(lambda: seen.done() or count_held_up() == 2)

    # The write is refused if it had to be tried again, and so came second.
    assert seen.result() == ([] if is_not_found(write) else [write.result()])
    move_to(NORTH)


def check_nothing_is_read_after_a_move(inspector, path):
    move = f"""insert into departure values (1, {NORTH}, current_date + 2) on conflict do nothing;
        update restaurant set region_id = {SOUTH}"""
    with holding(f"lock table restaurant; {move}"):
        read = background.submit(call, inspector, "GET", path)
        wait_until(lambda: count_held_up() == 1)

    assert is_not_found(read)
    move_to(NORTH)


def is_not_found(request):
    failure = request.exception()
    return isinstance(failure, urllib.error.HTTPError) and failure.code == 404


server = subprocess.Popen([os.environ["PROGRAM"]], env={**os.environ, "ADMIN_TOKEN": ADMIN})
try:
    wait_until(is_up)
    inspector = set_up()
    waiver = {"procedure_id": 1, "first_day": "9000-01-01", "last_day": "9000-01-01", "reason": "Parts"}
    credit = {"procedure_id": 1, "revision": 1, "done_on": "2020-01-01", "reason": "Logbook"}
    check_nothing_is_saved_after_a_move(inspector, "/restaurants/1/waivers", waiver)
    check_nothing_is_saved_after_a_move(inspector, "/restaurants/1/credits", credit)
    for page in ["checklist", "reports/missed", "reports/overdue"]:
        check_nothing_is_read_after_a_move(inspector, f"/restaurants/1/{page}")
finally:
    server.terminate()
    server.wait()
