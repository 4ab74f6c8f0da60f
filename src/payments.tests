import json
import keys
import tasks
import time
import server/scenarios
import ./scene { Team, add_modules, created, send_payment, set_up_team, with_server }

with scenarios
with Keys, keys.KeyChecks = scene.test_keys()

test "a payment counts once, and payments that arrive at once can't overpay" {
  with_server(() => {
    team = set_up_team()
    _ = add_modules(team)
    expect tasks.map_index(3, i => send_payment(team, "{i}", 300).status()).sorted()
      == [201, 409, 409]
    expect send_payment(team, "last", 200.01).text_at("code") == "overpaid"
    expect send_payment(team, "last", 0).status() == 400
    expect send_payment(team, "last", 200).status() == 201
    expect send_payment(team, "last", 200).text_at("code") == "reference_taken"
    expect team.board.get("/balances").json_at("items.0.cash.owed") == "0.00"
  })
}

test "a payment's date is checked before its agency, and payments are listed a page at a time" {
  with_server(() => {
    team = set_up_team()
    body = `{"reference":"A","amount":100,"paid_on":"2027-01-01"}`
    expect team.coordinator.post("/agencies/9/payments", body).status() == 404
    expect team.coordinator.post("/agencies/9/payments", body.replace("2027", "2072")).status()
      == 400

    for reference in ["A", "B", "C"] { _ = created(send_payment(team, reference, 100)) }
    first = team.board.get("/agencies/1/payments?limit=2")
    expect first.int_at("items.size") == 2
    expect [0, 1].map(at => first.text_at("items.{at}.reference")) == ["A", "B"]
    last = team.board.get("/agencies/1/payments?limit=2&after={first.text_at("next")}")
    expect last.int_at("items.size") == 1 and last.text_at("items.0.reference") == "C"
    expect json.parse(last.body).at("next").opt_text() is none
  })
}

fn redate(team: Team, payment: Int, paid_on: Str) -> scenarios.Reply {
  scene.propose_correction(team, "payment", payment, json.object().put("paid_on", paid_on).finish())
}

test "a payment can't be dated later than tomorrow, even by a correction" {
  with_server(() => {
    team = set_up_team()
    dates = ["2027-03-01", "2027-03-02", "2027-03-03", "2072-01-01"]
    expect dates.map(date => send_payment(team, date, 100, date).status()) == [201, 201, 400, 400]
    expect team.board.get("/balances").json_at("items.0.cash.paid") == "200.00"
    expect redate(team, 1, "2072-01-01").status() == 400
    expect redate(team, 1, "2027-02-28").status() == 201
  })
}

type Day = Int where 0 <= it <= 800
type DaysAhead = Int where -10_000 <= it <= 2_000_000

test "at any time, a payment's date is taken just if that day begins within 24 hours" (
  day: Day,
  other: DaysAhead,
) {
  set_time_limit(5m)

  // The scene begins at 09:00, so these are near each end of a day in UTC, and in between.
  later = each(0s, 14h + 59m, 15h + 1m)
  with_server(() => {
    team = set_up_team()
    scenarios.move_clock(24h * day + later)
    now = Clock.now()
    for ahead in Set.of([-1, 0, 1, 2, 3, other]) {
      date = time.date(now + 24h * ahead)
      status = if date.start_of_day() <= now + 24h { 201 } else { 400 }
      expect send_payment(team, "new {date}", 1, "{date}").status() == status
      earlier = created(send_payment(team, "old {date}", 1, "1990-01-01"))
      expect redate(team, earlier, "{date}").status() == status
    }
  })
}
