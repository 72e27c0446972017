// Records and holds that an earlier build wrote.
import keys { KeyChecks }
import sql { Sql }
import server/scenarios
import ./fixtures { with_rows }
import ./scenes

with scenarios, Keys, KeyChecks = scenes.server_keys()

// Ann, Bo, Cy and Di have grants 1 to 4. Each had a day's leave held at noon, in changes 11 to 14.
// Ann then left. Bo and Cy had part time held earlier, in changes 2 and 3. Bo's was approved after
// noon, and Cy's before it.
const rows_with_four_holds: Sql = """
  insert into option_grant
    select n, n + 2, 4800, '2022-01-01', 12, 48, 1 from generate_series(1, 4) n;
  insert into exercise select id, id, '2023-01-01', 1200 from option_grant;
  insert into departure values (3, '2023-01-01');
  insert into arrangement (person_id, kind, percent, starts_on, ends_on)
    select n, 'part_time', 50, '2022-07-01', '2022-07-31' from generate_series(4, 5) n;

  insert into change_log (id, person_id, change, status, undoes, made_by, made_at)
    select first_id + g.id, g.person_id,
      jsonb_build_object('type', 'add_arrangement', 'person_id', g.person_id, 'arrangement',
        jsonb_build_object('kind', kind, 'percent', percent, 'starts_on', first, 'ends_on', last)),
      'held', jsonb_build_array(jsonb_build_object('grant_id', g.id, 'options', held.options)),
      1, made_at::timestamptz
    from option_grant g, (values
      (0, 'part_time', 50, '2022-07-01', '2022-07-31', 100, '2027-01-01 10:00Z'),
      (10, 'unpaid_leave', null, '2022-06-01', '2022-06-01', 1200, '2027-01-01 12:00Z')
    ) held (first_id, kind, percent, first, last, options, made_at)
    where kind = 'unpaid_leave' or g.id in (2, 3);
  update change_log set status = 'approved', decided_by = 2, decided_at = '2027-01-01 13:00Z'
    where id = 2;
  update change_log set status = 'approved', decided_by = 2, decided_at = '2027-01-01 11:00Z'
    where id = 3;
  insert into change_log (id, person_id, change, made_by) values
    (15, 3, jsonb_build_object('type', 'set_departure', 'person_id', 3, 'left_on', '2023-01-01'), 1)
  """

test "a hold that an earlier build logged has no `for_good`, and goes out of date like any other" {
  with_rows(:before_order_decisions, [rows_with_four_holds], firm => {
    director = firm.director.client
    expect director.get("/changes/11").json_at("undoes")
      == `[{"grant_id":1,"options":1200,"for_good":null}]`
    for id in [11, 12] {
      expect director.post("/changes/{id}/approve", "").text_at("code") == "out_of_date"
    }

    for id in [13, 14] {
      expect director.post("/changes/{id}/approve", "").status() == 200
      expect director.get("/changes/{id}").json_at("undoes.0.for_good") == "null"
    }
  })
}

// Ann's grant is held to name milestone 2 in place of 1, and 2's certification was then removed.
const rows_with_new_milestone: Sql = """
  insert into option_grant values (1, 3, 4800, '2022-01-01', 12, 48, 1);
  insert into milestone (name) values ('Prototype'), ('First sale');
  insert into acceleration values (1, 1, 1000);
  insert into certification values (1, '2022-09-01');
  insert into exercise values (1, 1, '2023-01-01', 2200);
  insert into departure values (3, '2023-02-01');
  insert into change_log (person_id, change, status, undoes, made_by)
    select 3, jsonb_build_object('type', 'amend_grant', 'id', 1, 'grant', jsonb_build_object(
        'terms', to_jsonb(g) - 'id' - 'person_id',
        'accelerations', jsonb_build_array(jsonb_build_object('milestone_id', 2, 'options', 1000)))),
      'held', jsonb_build_array(jsonb_build_object('grant_id', 1, 'options', 1000)), 1
    from option_grant g;
  insert into change_log (change, made_by)
    values (jsonb_build_object('type', 'remove_certification', 'milestone_id', 2), 2)
  """

test "a milestone that an earlier build's hold would name counts too" {
  with_rows(:before_order_decisions, [rows_with_new_milestone], firm => {
    director = firm.director.client
    expect director.post("/changes/1/approve", "").text_at("code") == "out_of_date"
  })
}

// A smaller grant and an earlier departure are held for Ann, in changes 1 and 2.
const rows_without_deadlines: Sql = """
  insert into option_grant values (1, 3, 4800, '2022-01-01', 12, 48, 1);
  insert into departure values (3, '2024-01-01');
  insert into exercise values (1, 1, '2027-01-01', 2000);
  insert into change_log (person_id, change, status, undoes, made_by)
    select 3, change, 'held', jsonb_build_array(jsonb_build_object('grant_id', 1, 'options', 800, 'for_good', 800)), 1
    from (values
      (jsonb_build_object('type', 'amend_grant', 'id', 1, 'grant', jsonb_build_object('terms',
        jsonb_build_object('options', 2400, 'starts_on', '2022-01-01', 'waiting_months', 12,
          'vesting_months', 48, 'installment_months', 1)))),
      (jsonb_build_object('type', 'set_departure', 'person_id', 3, 'left_on', '2023-01-01'))
    ) held (change)
  """

test "records from before there were deadlines keep their figures and their holds" {
  id = each(1, 2)
  with_rows(:before_add_grant_deadlines, [rows_without_deadlines], firm => {
    ann = firm.ann
    expect ann.deadlines("9999-12-31") == ["null"]
    expect ann.figures("earned exercisable lapsed", on: "9999-12-31") == [2400, 400, 0]

    reply = firm.director.client.post("/changes/{id}/approve", "")
    expect reply.json_at("undoes") == `[{"grant_id":1,"options":800,"for_good":800}]`
    expect ann.figures("earned overexercised", on: "9999-12-31") == [1200, 800]
  })
}

// Ann earned 2,300. A correction made her first exercise late, and she then exercised all 2,300.
const first_exercise: Sql = """
  insert into option_grant values (1, 3, 2400, '2022-01-01', 12, 24, 1, null, 90);
  insert into exercise (grant_id, exercised_on, options) values (1, '2024-03-31', 400)
  """

const second_exercise: Sql = """
  insert into departure values (3, '2023-12-31');
  insert into exercise (grant_id, exercised_on, options) values (1, '2024-03-30', 2300)
  """

test "a record that already has options exercised twice keeps its figures, and takes no more" {
  with_rows(:before_exercise_is_in_time_and_fits, [first_exercise, second_exercise], firm => {
    (ann, names) = (firm.ann, "earned exercised overexercised exercisable lapsed")
    expect ann.figures(names, on: "2024-04-01") == [2300, 2700, 400, 0, 0]
    expect ann.client.get("/lapsing?from=2024-01-01&to=2024-12-31").json_at("items") == "[]"
    expect firm.exercise("2024-03-30", 1).text_at("code") == "not_earned"

    held = firm.depart("2023-11-30", exercise_until: "2024-03-30")
    expect held.json_at("undoes") == `[{"grant_id":1,"options":100,"for_good":100}]`
    expect firm.director.decide("reject", held).status() == 200

    expect firm.depart("2024-02-01").status() == 200
    expect ann.figures(names, on: "2024-04-01") == [2400, 2700, 300, 0, 0]
  })
}
