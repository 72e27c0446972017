#!/usr/bin/env python3
"""Runs the built server on the largest records that its quotas allow.

Each trial adds its own people, milestones and grants, so any of them can run alone, or in another
order. They only share the officers, and a crowd of 10,000 people that makes the tables large.
"""
import json
import os
import shutil
import subprocess
import time
import urllib.error
import urllib.request
from collections import namedtuple

OPERATOR = "the operator's token for this script"
MOST_OPTIONS = 10**12
CROWD_DEADLINE = "2030-01-01"
ENDLESS_LEAVE = {"kind": "unpaid_leave", "starts_on": "2000-01-01"}

Person = namedtuple("Person", "id token")

# A person, and the ids of their rows.
Record = namedtuple("Record", "id token milestones grants arrangements")


def call(token, method, path, body=None, status=200):
    request = urllib.request.Request(
        os.environ["URL"] + path,
        data=None if body is None else json.dumps(body).encode(),
        headers={"authorization": "Bearer " + token, "content-type": "application/json"},
        method=method,
    )
    began = time.monotonic()
    try:
        reply = urllib.request.urlopen(request, timeout=60)
    except urllib.error.HTTPError as refusal:
        reply = refusal
    text = reply.read()
    print(f"{time.monotonic() - began:6.2f}s {reply.status} {method} {path}", flush=True)
    assert reply.status == status, text[:500]
    return json.loads(text)


def wait_until_up():
    for _ in range(300):
        try:
            return urllib.request.urlopen(os.environ["URL"] + "/healthz", timeout=5)
        except OSError:
            time.sleep(0.1)
    raise SystemExit("the server didn't start")


def join(name, role):
    person = call(OPERATOR, "POST", "/people", {"name": name, "role": role}, 201)["id"]
    return Person(person, call(OPERATOR, "POST", f"/people/{person}/token", status=201)["token"])


def decide(director, decision, held, status=200):
    return call(director.token, "POST", f"/changes/{held['change_id']}/{decision}", status=status)


def all_pages(token, path):
    items, after = [], ""
    while after is not None:
        page = call(token, "GET", f"{path}&after={after}")
        items, after = items + page["items"], page.get("next")
    return items


def lapsing(reader, date):
    return all_pages(reader.token, f"/lapsing?from={date}&to={date}")


def approve(director, held):
    """Approves a hold, and checks that it joins the log's approved changes."""

    def approved():
        return [each["id"] for each in all_pages(director.token, "/changes?status=approved")]

    earlier = approved()
    decide(director, "approve", held)
    assert approved() == earlier + [held["change_id"]]


# Rows are added by SQL, since one full record would take over 20,000 requests.


def sql(statement):
    """Runs a statement. Returns the ids that it returns, in order."""
    command = ["psql", "-XqAt", "-v", "ON_ERROR_STOP=1", os.environ["DATABASE_URL"]]
    output = subprocess.check_output(command, input=statement, text=True)
    return sorted(int(line) for line in output.split())


def add_people(count):
    return sql(f"""
        insert into person (name, role)
        select 'Person ' || n, 'employee' from generate_series(1, {count}) n returning id""")


def add_grants(people, each=1, options=4800, starts_on="2020-01-01", months=48):
    return sql(f"""
        insert into option_grant
          (person_id, options, starts_on, waiting_months, vesting_months, installment_months)
        select p, {options}, '{starts_on}', 12, {months}, 1
        from unnest(array{people}) p, generate_series(1, {each}) order by p returning id""")


def add_accelerations(grants, milestones):
    sql(f"""
        insert into acceleration
        select g, m, 1000 from unnest(array{grants}) g, unnest(array{milestones}) m""")


def add_exercises(grants, options, first_on, count=1, days_apart=1):
    sql(f"""
        insert into exercise (grant_id, exercised_on, options)
        select g, date '{first_on}' + {days_apart} * n, {options}
        from unnest(array{grants}) g, generate_series(0, {count - 1}) n""")


def set_deadlines(grants, expires_on):
    sql(f"""
        update option_grant set expires_on = '{expires_on}', window_days = 3653
        where id = any(array{grants})""")


def add_crowd():
    """Adds 100,000 grants that have nothing left to lapse."""
    grants = add_grants(add_people(10_000), each=10)
    set_deadlines(grants, CROWD_DEADLINE)
    add_exercises(grants, 4800, "2025-01-01")
    sql("analyze person, option_grant, exercise")


def add_record():
    """Adds an employee who is at every quota, apart from the one on exercises."""
    holder = join("Holder", "employee")
    milestones = sql(f"""
        insert into milestone (name)
        select 'Milestone {holder.id}.' || n from generate_series(1, 100) n returning id""")
    sql(f"""
        insert into certification select m, date '2001-01-01' + 30 * n::int
        from unnest(array{milestones}) with ordinality numbered (m, n)""")
    grants = add_grants([holder.id], 100, MOST_OPTIONS, "2000-01-01", months=600)
    add_accelerations(grants, milestones)
    arrangements = sql(f"""
        insert into arrangement (person_id, kind, percent, starts_on, ends_on)
        select {holder.id}, 'part_time', 1 + n % 99,
          date '2000-01-01' + 14 * n, date '2000-01-05' + 14 * n
        from generate_series(1, 500) n returning id""")
    return Record(holder.id, holder.token, milestones, grants, arrangements)


def add_full_record(admin):
    """Adds an employee who is at every quota. The last exercise goes through the server."""
    record = add_record()
    first, *others = record.grants
    add_exercises(others, 1000, "2020-01-02", count=200)
    add_exercises([first], 1000, "2020-01-03", count=199)
    exercise = {"exercised_on": "2010-01-01", "options": 1}
    call(admin.token, "POST", f"/grants/{first}/exercises", exercise, 201)
    return record


def add_overexercised_record():
    """Adds one who is overexercised for all 600 months, so a loss is looked for on the most days."""
    record = add_record()
    add_exercises(record.grants, MOST_OPTIONS // 200, "2000-01-31", count=200, days_apart=30)
    return record


def share_milestone(milestone):
    """Adds 1,000 people, each with an exercise that needs it. Returns them, and their grants."""
    people = add_people(1000)
    grants = add_grants(people)
    add_accelerations(grants, [milestone])
    add_exercises(grants, 2200, "2021-01-01")
    return people, grants


def fill_log(admin, people):
    """Logs 100 changes for each of these people, to a grant that no hold lists."""
    sql(f"""
        insert into change_log (person_id, change, made_by)
        select p, jsonb_build_object('type', 'amend_grant', 'id', 0, 'grant', jsonb_build_object(
          'terms', (select to_jsonb(g) - 'id' - 'person_id' from option_grant g limit 1))), {admin.id}
        from unnest(array{people}) p, generate_series(1, 100)""")


# The trials.


def try_quotas(admin, director):
    """A record at every quota can be read, takes nothing more, and can be undone all at once."""
    ann = add_full_record(admin)
    person, grant = f"/people/{ann.id}", f"/grants/{ann.grants[0]}"

    assert len(call(ann.token, "GET", f"{person}/grants")) == 100
    assert len(call(ann.token, "GET", f"{person}/arrangements")) == 500
    assert len(call(ann.token, "GET", f"{grant}/exercises")) == 200
    total = call(ann.token, "GET", f"{person}/position?on=9999-12-31")["total"]
    assert total["earned"] == 100 * MOST_OPTIONS
    assert call(ann.token, "GET", f"{person}/if-left")["total"]["unearned"] == 0
    installments = call(ann.token, "GET", f"{grant}/schedule")["installments"]
    assert sum(each["options"] for each in installments) == MOST_OPTIONS

    terms = {
        "options": 1,
        "starts_on": "2000-01-01",
        "waiting_months": 0,
        "vesting_months": 1,
        "installment_months": 1,
    }
    for path, body in [
        (f"{grant}/exercises", {"exercised_on": "2010-01-01", "options": 1}),
        (f"{person}/arrangements", ENDLESS_LEAVE),
        (f"{person}/grants", {"terms": terms}),
    ]:
        assert call(admin.token, "POST", path, body, 409)["code"] == "over_quota"

    held = call(admin.token, "PUT", f"/arrangements/{ann.arrangements[0]}", ENDLESS_LEAVE, 202)
    assert len(held["undoes"]) == 100
    approve(director, held)
    assert call(ann.token, "GET", f"{person}/position")["total"]["earned"] == 0


def try_shared_milestone(admin, director):
    """A hold on 1,000 people's grants goes out of date, and another outlasts 100,000 changes."""
    ann = add_full_record(admin)
    people, _ = share_milestone(ann.milestones[0])
    certification = f"/milestones/{ann.milestones[0]}/certification"

    held = call(director.token, "DELETE", certification, status=202)
    call(admin.token, "PUT", f"/people/{people[-1]}/departure", {"left_on": "2021-01-01"})
    assert decide(director, "approve", held, 409)["code"] == "out_of_date"
    decide(director, "reject", held)

    held = call(director.token, "DELETE", certification, status=202)
    assert [each["options"] for each in held["undoes"]] == [1000] * 1000
    assert [each["for_good"] for each in held["undoes"]] == [0] * 999 + [1000]
    fill_log(admin, people)
    holds = call(ann.token, "GET", f"/people/{ann.id}/position")["holds"]
    assert [each["undoes"] for each in holds] == [[]]
    log = call(ann.token, "GET", "/changes")["items"]
    assert [each["status"] for each in log] == ["applied", "rejected", "held"]
    approve(director, held)


def try_overexercising(admin, director):
    """A loss is found on a full record that's overexercised throughout."""
    bo = add_overexercised_record()
    departure = f"/people/{bo.id}/departure"
    call(admin.token, "PUT", departure, {"left_on": "2100-01-01"})
    held = call(admin.token, "PUT", departure, {"left_on": "2040-01-01"}, 202)
    assert len(held["undoes"]) == 100
    decide(director, "reject", held)

    # This makes the later half of the 20,000 exercises late.
    set_deadlines(bo.grants, "2090-01-01")
    earlier = {"left_on": "2008-01-01", "exercise_until": "2008-03-20"}
    held = call(admin.token, "PUT", departure, earlier, 202)
    assert len(held["undoes"]) == 100
    approve(director, held)
    for line in call(director.token, "GET", f"/people/{bo.id}/position?on=9999-12-31")["grants"]:
        assert line["exercise_by"] == "2008-03-20"
        assert line["overexercised"] == MOST_OPTIONS - line["earned"]


def try_lapsing(admin, director):
    """/lapsing gets past the crowd, and past full records, if they have nothing left."""
    after_crowd = add_grants(add_people(1))
    set_deadlines(after_crowd, CROWD_DEADLINE)
    assert [each["grant_id"] for each in lapsing(director, CROWD_DEADLINE)] == after_crowd

    # Ann earns nothing, Bo has exercised everything, and the leaver has exercised all that they kept.
    ann, bo = add_full_record(admin), add_overexercised_record()
    held = call(admin.token, "PUT", f"/arrangements/{ann.arrangements[0]}", ENDLESS_LEAVE, 202)
    approve(director, held)
    people, grants = share_milestone(ann.milestones[0])
    call(admin.token, "PUT", f"/people/{people[-1]}/departure", {"left_on": "2021-01-01"})

    set_deadlines(ann.grants + bo.grants + grants, "2080-01-01")
    assert [each["grant_id"] for each in lapsing(director, "2080-01-01")] == grants[:-1]
    assert lapsing(ann, "2080-01-01") == []


def try_large_holders(admin, director):
    """README.md says that a milestone with these holders can be certified."""
    milestone = call(admin.token, "POST", "/milestones", {"name": "\U0001F52C" * 200}, 201)["id"]
    people = add_people(300)
    grants = add_grants(people, each=4)
    add_accelerations(grants, [milestone])
    sql(f"""
        insert into arrangement (person_id, kind, percent, starts_on, ends_on)
        select p, 'part_time', 50, date '2020-01-01' + 7 * n, date '2020-01-02' + 7 * n
        from unnest(array{people}) p, generate_series(1, 260) n""")
    add_exercises(grants, 10, "2022-01-01")

    certification = f"/milestones/{milestone}/certification"
    call(director.token, "PUT", certification, {"achieved_on": "2021-01-01"})


def try_piled_up_holds(admin, director):
    """A statement and a long log show 100 holds on certifications, and then 1,000 on a record."""
    ann = add_full_record(admin)
    person = f"/people/{ann.id}"
    people, grants = share_milestone(ann.milestones[0])
    fill_log(admin, people)
    sql(f"""
        insert into change_log (change, status, undoes, made_by)
        select jsonb_build_object('type', 'remove_certification', 'milestone_id', m), 'held', (
          select jsonb_agg(jsonb_build_object('grant_id', g, 'options', 1000, 'for_good', 0) order by g)
          from unnest(array{ann.grants + grants}) g), {director.id}
        from unnest(array{ann.milestones}) m""")
    held = call(admin.token, "PUT", f"/arrangements/{ann.arrangements[0]}", ENDLESS_LEAVE, 202)
    sql(f"""
        insert into change_log (person_id, change, status, undoes, made_by)
        select person_id, change, status, undoes, made_by from change_log, generate_series(1, 999)
        where id = {held['change_id']}""")

    for page in ["position", "if-left"]:
        for reader, shown in [(ann, 100), (director, 1100)]:
            holds = call(reader.token, "GET", f"{person}/{page}")["holds"]
            assert [len(each["undoes"]) for each in holds] == [shown] * 100 + [100] * 1000

    holds = call(ann.token, "GET", f"{person}/position")["holds"]
    assert all_pages(ann.token, "/changes?status=held") == holds
    assert call(ann.token, "GET", f"/changes/{holds[0]['id']}") == holds[0]

    exercise = {"exercised_on": "2010-01-01", "options": 1}
    refusal = call(admin.token, "POST", f"/grants/{ann.grants[0]}/exercises", exercise, 409)
    assert refusal["code"] == "awaiting_director"

    [outsider] = add_people(1)
    add_grants([outsider])
    assert call(director.token, "GET", f"/people/{outsider}/position")["holds"] == []


TRIALS = [
    try_quotas,
    try_shared_milestone,
    try_overexercising,
    try_lapsing,
    try_large_holders,
    try_piled_up_holds,
]

if not shutil.which("psql"):
    with open(os.environ["SKIP_FILE"], "w") as reason:
        reason.write("it needs psql")
    raise SystemExit

server = subprocess.Popen([os.environ["PROGRAM"]], env={**os.environ, "OPERATOR_TOKEN": OPERATOR})
try:
    wait_until_up()
    officers = join("Admin", "administrator"), join("Director", "director")
    add_crowd()
    for trial in TRIALS:
        print(trial.__name__, flush=True)
        trial(*officers)
finally:
    server.terminate()
    server.wait()
