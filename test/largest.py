#!/usr/bin/env python3
"""Runs the built server on the largest record that its quotas allow, in a company of 1,000 more."""
import json
import os
import shutil
import subprocess
import time
import urllib.error
import urllib.request

OPERATOR = "the operator's token for this script"
MOST_OPTIONS = 10**12


def call(token, method, path, body=None, status=200):
    request = urllib.request.Request(
        os.environ["URL"] + path,
        data=None if body is None else json.dumps(body).encode(),
        headers={"authorization": "Bearer " + token, "content-type": "application/json"},
        method=method,
    )
    began = time.monotonic()
    try:
        reply = urllib.request.urlopen(request, timeout=60)
    except urllib.error.HTTPError as refusal:
        reply = refusal
    text = reply.read()
    print(f"{time.monotonic() - began:6.2f}s {reply.status} {method} {path}", flush=True)
    assert reply.status == status, text[:500]
    return json.loads(text)


def wait_until_up():
    for _ in range(300):
        try:
            return urllib.request.urlopen(os.environ["URL"] + "/healthz", timeout=5)
        except OSError:
            time.sleep(0.1)
    raise SystemExit("the server didn't start")


def join(name, role):
    person = call(OPERATOR, "POST", "/people", {"name": name, "role": role}, 201)["id"]
    return call(OPERATOR, "POST", f"/people/{person}/token", status=201)["token"]


# Person 3 is at every quota. Entering that by the API would take over 20,000 requests.
FILL = f"""
insert into milestone (name) select 'Milestone ' || n from generate_series(1, 100) n;
insert into certification select id, date '2001-01-01' + 30 * id::int from milestone;
insert into option_grant
  (person_id, options, starts_on, waiting_months, vesting_months, installment_months)
  select 3, {MOST_OPTIONS}, '2000-01-01', 12, 600, 1 from generate_series(1, 100);
insert into acceleration select g.id, m.id, 1000 from option_grant g, milestone m;
insert into arrangement (person_id, kind, percent, starts_on, ends_on)
  select 3, 'part_time', 1 + n % 99, date '2000-01-01' + 14 * n, date '2000-01-05' + 14 * n
  from generate_series(1, 500) n;
insert into exercise (grant_id, exercised_on, options)
  select id, date '2020-01-01' + n, 1000 from option_grant, generate_series(1, 200) n
  where (id, n) <> (1, 1);

insert into person (name, role) select 'Person ' || n, 'employee' from generate_series(1, 1000) n;
insert into option_grant
  (person_id, options, starts_on, waiting_months, vesting_months, installment_months)
  select id, 4800, '2020-01-01', 12, 48, 1 from person where id > 3 order by id;
insert into acceleration select id, 1, 1000 from option_grant where person_id > 3;
insert into exercise (grant_id, exercised_on, options)
  select id, '2021-01-01', 2200 from option_grant where person_id > 3;
"""

# Person 2000 has the same quotas filled, but is overexercised for all 600 months of every grant.
# That's the most days on which a loss has to be looked for.
FILL_OVEREXERCISED = f"""
insert into person (id, name, role) values (2000, 'Bo', 'employee');
insert into option_grant
  (person_id, options, starts_on, waiting_months, vesting_months, installment_months)
  select 2000, {MOST_OPTIONS}, '2000-01-01', 12, 600, 1 from generate_series(1, 100);
insert into acceleration
  select g.id, m.id, 1000 from option_grant g, milestone m where g.person_id = 2000;
insert into arrangement (person_id, kind, percent, starts_on, ends_on)
  select 2000, 'part_time', 1 + n % 99, date '2000-01-01' + 14 * n, date '2000-01-05' + 14 * n
  from generate_series(1, 500) n;
insert into exercise (grant_id, exercised_on, options)
  select id, date '2000-01-01' + 30 * n, {MOST_OPTIONS} / 200
  from option_grant, generate_series(1, 200) n where person_id = 2000;
"""

# Each of the 1,000 has 100 changes logged to a grant that no hold lists.
FILL_LOG = """
insert into change_log (person_id, change, made_by)
  select id, jsonb_build_object('type', 'amend_grant', 'id', 0, 'grant', jsonb_build_object(
    'terms', (select to_jsonb(g) - 'id' - 'person_id' from option_grant g where g.id = 1))), 1
  from person, generate_series(1, 100) where id > 3;
"""

# Every grant gets a deadline, and then come 100,000 that have nothing left to lapse, and one that has.
FILL_DEADLINES = """
update option_grant set expires_on = '2090-01-01', window_days = 3653;
insert into person (id, name, role) select n, 'Person ' || n, 'employee' from generate_series(3001, 13000) n;
insert into option_grant
  (person_id, options, starts_on, waiting_months, vesting_months, installment_months, expires_on)
  select id, 4800, '2020-01-01', 12, 48, 1, '2030-01-01'
  from person, generate_series(1, 10) where id > 3000;
insert into exercise (grant_id, exercised_on, options)
  select id, '2025-01-01', 4800 from option_grant
  where person_id > 3000 and id < (select max(id) from option_grant);
analyze;
"""

# README.md says that a milestone with these holders can be certified.
FILL_LARGE_HOLDERS = """
insert into person (id, name, role) select n, 'Person ' || n, 'employee' from generate_series(20001, 20300) n;
insert into option_grant
  (person_id, options, starts_on, waiting_months, vesting_months, installment_months)
  select id, 4800, '2020-01-01', 12, 48, 1 from person, generate_series(1, 4) where id > 20000;
insert into acceleration select id, 101, 1000 from option_grant where person_id > 20000;
insert into arrangement (person_id, kind, percent, starts_on, ends_on)
  select id, 'part_time', 50, date '2020-01-01' + 7 * n, date '2020-01-02' + 7 * n
  from person, generate_series(1, 260) n where id > 20000;
insert into exercise (grant_id, exercised_on, options)
  select id, '2022-01-01', 10 from option_grant where person_id > 20000;
"""

# A removal of each certification is held, for 1,100 grants, and so are 1,000 corrections to person 3.
FILL_HOLDS = """
insert into change_log (change, status, undoes, made_by)
  select jsonb_build_object('type', 'remove_certification', 'milestone_id', id), 'held', (
    select jsonb_agg(jsonb_build_object('grant_id', n, 'options', 1000, 'for_good', 0) order by n)
    from generate_series(1, 1100) n), 2
  from milestone;
insert into change_log (person_id, change, status, undoes, made_by)
  select person_id, change, 'held', undoes, made_by from change_log, generate_series(1, 1000)
  where person_id = 3 and change ->> 'type' = 'amend_arrangement';
"""


def fill(statements):
    subprocess.run(["psql", "-q", os.environ["DATABASE_URL"], "-c", statements], check=True)


def all_pages(token, path):
    items, after = [], ""
    while after is not None:
        page = call(token, "GET", f"{path}&after={after}")
        items, after = items + page["items"], page.get("next")
    return items


def lapsing(token, date):
    return all_pages(token, f"/lapsing?from={date}&to={date}")


def check():
    admin, director = join("admin", "administrator"), join("director", "director")
    ann = join("ann", "employee")
    fill(FILL)

    assert len(call(ann, "GET", "/people/3/grants")) == 100
    assert len(call(ann, "GET", "/people/3/arrangements")) == 500
    assert len(call(ann, "GET", "/grants/2/exercises")) == 200
    total = call(ann, "GET", "/people/3/position?on=9999-12-31")["total"]
    assert total["earned"] == 100 * MOST_OPTIONS
    assert call(ann, "GET", "/people/3/if-left")["total"]["unearned"] == 0
    installments = call(ann, "GET", "/grants/1/schedule")["installments"]
    assert sum(each["options"] for each in installments) == MOST_OPTIONS

    exercise = {"exercised_on": "2010-01-01", "options": 1}
    leave = {"kind": "unpaid_leave", "starts_on": "2000-01-01"}
    terms = {
        "options": 1,
        "starts_on": "2000-01-01",
        "waiting_months": 0,
        "vesting_months": 1,
        "installment_months": 1,
    }
    call(admin, "POST", "/grants/1/exercises", exercise, 201)
    for path, body in [
        ("/grants/1/exercises", exercise),
        ("/people/3/arrangements", leave),
        ("/people/3/grants", {"terms": terms}),
    ]:
        assert call(admin, "POST", path, body, 409)["code"] == "over_quota"

    held = call(director, "DELETE", "/milestones/1/certification", status=202)
    call(admin, "PUT", "/people/1003/departure", {"left_on": "2021-01-01"})
    refusal = call(director, "POST", f"/changes/{held['change_id']}/approve", status=409)
    assert refusal["code"] == "out_of_date"
    call(director, "POST", f"/changes/{held['change_id']}/reject")

    held = call(director, "DELETE", "/milestones/1/certification", status=202)
    assert [each["options"] for each in held["undoes"]] == [1000] * 1000
    assert [each["for_good"] for each in held["undoes"]] == [0] * 999 + [1000]
    fill(FILL_LOG)
    assert [each["undoes"] for each in call(ann, "GET", "/people/3/position")["holds"]] == [[]]
    log = call(ann, "GET", "/changes")["items"]
    assert [each["status"] for each in log] == ["applied", "rejected", "held"]
    call(director, "POST", f"/changes/{held['change_id']}/approve")

    held = call(admin, "PUT", "/arrangements/1", leave, 202)
    assert len(held["undoes"]) == 100
    call(director, "POST", f"/changes/{held['change_id']}/approve")
    assert call(ann, "GET", "/people/3/position")["total"]["earned"] == 0
    assert len(call(director, "GET", "/changes?status=approved")["items"]) == 2

    fill(FILL_OVEREXERCISED)
    call(admin, "PUT", "/people/2000/departure", {"left_on": "2100-01-01"})
    held = call(admin, "PUT", "/people/2000/departure", {"left_on": "2040-01-01"}, 202)
    assert len(held["undoes"]) == 100
    call(director, "POST", f"/changes/{held['change_id']}/reject")

    fill(FILL_DEADLINES)
    assert len(lapsing(director, "2030-01-01")) == 1
    assert len(lapsing(director, "2090-01-01")) == 999
    assert lapsing(ann, "2090-01-01") == []

    # This makes the later half of the 20,000 exercises late.
    departure = {"left_on": "2008-01-01", "exercise_until": "2008-03-20"}
    held = call(admin, "PUT", "/people/2000/departure", departure, 202)
    assert len(held["undoes"]) == 100
    call(director, "POST", f"/changes/{held['change_id']}/approve")
    for line in call(director, "GET", "/people/2000/position?on=9999-12-31")["grants"]:
        assert line["exercise_by"] == "2008-03-20"
        assert line["overexercised"] == MOST_OPTIONS - line["earned"]

    call(admin, "POST", "/milestones", {"name": "\U0001F52C" * 200}, 201)
    fill(FILL_LARGE_HOLDERS)
    call(director, "PUT", "/milestones/101/certification", {"achieved_on": "2021-01-01"})

    fill(FILL_HOLDS)
    for page in ["position", "if-left"]:
        for reader, shown in [(ann, 100), (director, 1100)]:
            holds = call(reader, "GET", f"/people/3/{page}")["holds"]
            assert [len(each["undoes"]) for each in holds] == [shown] * 100 + [100] * 1000
    assert call(director, "GET", "/people/3001/position")["holds"] == []

    holds = call(ann, "GET", "/people/3/position")["holds"]
    assert all_pages(ann, "/changes?status=held") == holds
    assert call(ann, "GET", f"/changes/{holds[0]['id']}") == holds[0]


if not shutil.which("psql"):
    with open(os.environ["SKIP_FILE"], "w") as reason:
        reason.write("it needs psql")
    raise SystemExit

server = subprocess.Popen([os.environ["PROGRAM"]], env={**os.environ, "OPERATOR_TOKEN": OPERATOR})
try:
    wait_until_up()
    check()
finally:
    server.terminate()
    server.wait()
