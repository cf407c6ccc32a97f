// These tests break each rule in `State.rules` on purpose. The mutations never do, so nothing else
// would notice if a rule were weakened or removed.
import bytes
import ./calendar { Weekday }
import ./helpers { date, in_march, offices, offices_on, round_on, week, week_set, weeks }
import ./trips { Trip, Trips }

fn sample() -> Subscription {
  Subscription {
    customer: Customer { name: "Ann" },
    delivery: Delivery { address: "1 Elm St" },
    payments: [Payment { date: date("2027-02-01"), bouquets: 4, note: "" }],
    run: Run { bought: 4, rhythm: :weekly, first_week: week(0) },
  }
}

// Returns whether the rules let `user_id` make this edit. Subscription 1 is Ann's, subscription 2
// has no account, and Flo is the florist. It's the Wednesday of week 0, whose cutoff has passed.
fn is_allowed(user_id: Str, make_edit: fn(edit State)) -> Bool {
  var before = State {}
  before.subscriptions.insert("1", Private("ann", sample()))
  var begun = sample()
  begun.run.delivered[week(0)] = date("2027-03-05")
  before.subscriptions.insert("2", Private(no_account, sample()))
  before.subscriptions.insert("begun", Private("cy", begun))
  is_allowed_from(before, user_id, make_edit)
}

fn is_allowed_from(before: State, user_id: Str, make_edit: fn(edit State)) -> Bool {
  role = if user_id == "flo" { Role.florist } else { Role.customer }
  now = date("2027-03-03").start_of_day()
  var after = copy before, tx = saved_state.fake_tx(user_id, now, role.rank())
  make_edit(edit after)
  saved_state.run_rules(before, after, edit tx)
  tx.broken_rule is none
}

// The same for an edit of Ann's subscription.
fn may_edit(user_id: Str, make_edit: fn(edit Subscription)) -> Bool {
  var edited = sample()
  make_edit(edit edited)
  is_allowed(user_id, db => db.subscriptions.put("1", Private("ann", edited)))
}

fn row_with(run: Run) -> Private<Subscription> {
  payment = Payment { date: date("2027-02-01"), bouquets: run.bought, note: "" }
  Private("ann", Subscription { ..sample(), payments: [payment], run })
}

// The same for the florist, who saves one run in place of another while these weeks are closed.
fn may_replace(old_run: Run, run: Run, closed: [Int] = []) -> Bool {
  var before = State {}
  before.subscriptions.insert("1", row_with(old_run))
  for number in closed { before.closures.put(week(number), closed_for(0)) }
  is_allowed_from(before, "flo", db => db.subscriptions.put("1", row_with(run)))
}

// The same for the florist's change of settings, in a shop that has this one run.
fn may_change_settings(old_shop: Shop, shop: Shop, run: Run) -> Bool {
  var before = State { shop: old_shop }
  before.subscriptions.insert("1", row_with(run))
  is_allowed_from(before, "flo", db => { db.shop = shop })
}

fn delivering_on(delivery_day: Weekday) -> Shop {
  Shop { rounds: [Round { timetable: Timetable { delivery_day } }] }
}

fn closed_for(round: RoundId) -> ClosedRounds {
  ClosedRounds { reasons: Map.of_pairs([(round, "")]) }
}

fn one_bouquet(from: Int) -> Run { Run { bought: 1, rhythm: :weekly, first_week: week(from) } }

test "only a florist can set someone else's name" {
  expect is_allowed(each("ann", "flo"), db => db.names.put("ann", "Ann"))
  expect not is_allowed("bo", db => db.names.put("ann", "Ann"))
}

test "only a florist can change their list of those who weren't mailed" {
  expect is_allowed("flo", db => db.unmailed.put("flo", ["2"]))
  expect not is_allowed(each("ann", "flo"), db => db.unmailed.put("ann", ["2"]))
}

test "a customer can edit only their own subscription" {
  moved = Subscription { ..sample(), delivery: Delivery { address: "2 Oak St" } }
  expect is_allowed(each("ann", "flo"), db => db.subscriptions.put("1", Private("ann", moved)))
  expect not is_allowed("bo", db => db.subscriptions.put("1", Private(each("ann", "bo"), moved)))
  expect not is_allowed("ann", db => db.subscriptions.put("1", Private("bo", moved)))
  expect not is_allowed("", db => db.subscriptions.put("2", Private(no_account, moved)))
}

test "a customer can't add or remove a subscription" {
  expect is_allowed("flo", db => db.subscriptions.put("3", Private("ann", sample())))
  expect not is_allowed("ann", db => db.subscriptions.put("3", Private("ann", sample())))
  expect not is_allowed("ann", db => db.subscriptions.remove("1"))
}

test "only a florist can change the settings, and only to a real time zone" {
  expect is_allowed("flo", db => { db.shop = Shop { time_zone: "Europe/Oslo" } })
  expect not is_allowed("ann", db => { db.shop = Shop { time_zone: "Europe/Oslo" } })
  expect not is_allowed("flo", db => { db.shop = Shop { time_zone: "Narnia" } })
  expect not is_allowed("ann", db => db.former_days.by_round.push([
    FormerDay { day: :monday, until: week(0) },
  ]))
}

test "no round is deleted, and no two share a day" {
  (fridays, tuesdays) = (Round {}, round_on(:tuesday))
  both = Shop { rounds: [fridays, tuesdays] }
  expect may_change_settings(Shop {}, both, one_bouquet(1))
  expect not may_change_settings(both, Shop {}, one_bouquet(1))
  expect not may_change_settings(Shop {}, Shop { rounds: [fridays, fridays] }, one_bouquet(1))
}

test "only a florist can close a week, and only up to its delivery day" {
  expect is_allowed("flo", db => db.closures.put(week(0), closed_for(0)))
  expect not is_allowed("flo", db => db.closures.put(week(-1), closed_for(0)))
  expect not is_allowed("ann", db => db.closures.put(week(3), closed_for(0)))
  before = State { shop: Shop { rounds: [Round {}, offices] } }
  expect is_allowed_from(before, "flo", db => db.closures.put(week(0), closed_for(each(0, 2))))
  expect not is_allowed_from(before, "flo", db => db.closures.put(week(0), closed_for(1)))
}

test "a customer can't pause a week whose cutoff has passed" {
  expect may_edit("ann", it => it.run.pause(weeks(1, 2)))
  expect may_edit("flo", it => it.run.pause(weeks(0, 2)))
  expect not may_edit("ann", it => it.run.pause(weeks(0, 2)))
}

test "a customer's trip can't pause or free a week whose cutoff has passed" {
  today = date("2027-03-03")
  expect may_edit("ann", it => trips.pause_for(edit it.run, in_march(4, 14), weeks(1, 1), today))
  expect not may_edit(
    "ann",
    it => trips.pause_for(edit it.run, in_march(4, 14), weeks(0, 1), today),
  )
  var before = State {}
  before.subscriptions.insert("1", row_with(Run { ..one_bouquet(0), away: week_set([0]) }))
  expect not is_allowed_from(
    before,
    "ann",
    db => db.subscriptions.put("1", row_with(one_bouquet(0))),
  )
}

// The same for the trips of Ann's run. Each is one day, given as a day of March.
fn may_set_trips(user_id: Str, had: [Int], has: [Int]) -> Bool {
  var before = State {}
  before.subscriptions.insert("1", row_with(with_trips(had)))
  is_allowed_from(before, user_id, db => db.subscriptions.put("1", row_with(with_trips(has))))
}

fn with_trips(days: [Int]) -> Run {
  var run = one_bouquet(0)
  for day in days { run.trips.entered[in_march(day, day)] = 0 }

  run
}

test "a run that gains a trip has at most 20 that aren't over, and none that's long over" {
  (user_id, days) = (each("ann", "flo"), List.filled_by(30, i => 3 + i))
  expect may_set_trips(user_id, days[..19], days[..20])
  expect not may_set_trips(user_id, days[..20], days[..21])
  expect may_set_trips(user_id, days, days[1..]) and not may_set_trips(user_id, days[1..], days)
  expect may_set_trips(user_id, [-4, 2], [-4, 2] + days[..20])
  expect not may_set_trips(user_id, [-5], [-5, 3])
  expect not is_allowed("flo", db => db.subscriptions.put("3", row_with(with_trips([3]))))
}

// The same for a new rota, in a shop whose round 1 is on Tuesdays. Round 2 is on Sundays, with a
// cutoff that's still ahead, and round 3 isn't offered.
fn may_set_rota(user_id: Str, old_run: Run, rota: Rota) -> Bool {
  sundays = round_on(:sunday, cutoff_day: :saturday)
  rounds: Rounds = [Round {}, offices, sundays, offices_on(:monday, is_offered: false)]
  var before = State { shop: Shop { rounds } }
  before.subscriptions.insert("1", row_with(old_run))
  is_allowed_from(before, user_id, db => db.subscriptions.put("1", row_with(Run {
    ..old_run,
    rota,
  })))
}

fn may_switch(user_id: Str, old_run: Run, round: RoundId, from: Int) -> Bool {
  may_set_rota(user_id, old_run, old_run.rota.switched(round, week(from)))
}

test "a week that's past or marked keeps its round" {
  on_tuesdays = Run { ..one_bouquet(0), rota: Rota { round: 1 } }
  expect may_switch("flo", one_bouquet(0), 2, 0) and may_switch("flo", on_tuesdays, 0, 1)
  expect not may_switch("flo", one_bouquet(0), 1, 0) and not may_switch("flo", on_tuesdays, 0, 0)
  expect not may_switch("flo", Run { ..one_bouquet(0), missed: week_set([0]) }, 2, 0)
  expect not may_switch("flo", one_bouquet(0), 4, 1)
  expect not is_allowed("flo", db => db.subscriptions.put("3", row_with(on_tuesdays)))
}

test "a customer switches only to a round that's offered, and before both cutoffs" {
  on_sundays = Run { ..one_bouquet(0), rota: Rota { round: 2 } }
  expect may_switch("ann", one_bouquet(0), 2, 1) and may_switch("ann", on_sundays, 0, 1)
  expect not may_switch("ann", one_bouquet(0), 2, 0) and not may_switch("ann", on_sundays, 0, 0)
  expect may_switch("flo", one_bouquet(0), 3, 1) and not may_switch("ann", one_bouquet(0), 3, 1)
}

fn may_change_day(user_id: Str, old_run: Run, round: RoundId, number: Int) -> Bool {
  may_set_rota(user_id, old_run, old_run.rota.with_day(week(number), round))
}

fn changed_to(round: RoundId, number: Int, usual: RoundId = 0) -> Run {
  Run { ..one_bouquet(0), rota: Rota { round: usual }.with_day(week(number), round) }
}

test "a week that's past or marked keeps its day" {
  expect may_change_day("flo", one_bouquet(0), 2, 0)
    and may_change_day("flo", changed_to(2, 0), 0, 0)
  expect not may_change_day("flo", one_bouquet(0), 1, 0)
  expect not may_change_day("flo", changed_to(1, 0), each(0, 2), 0)
  expect not may_change_day("flo", Run { ..one_bouquet(0), missed: week_set([0]) }, 2, 0)
  expect not may_change_day("flo", one_bouquet(0), 4, 1)
  expect not is_allowed("flo", db => db.subscriptions.put("3", row_with(changed_to(1, 1))))
}

test "a customer changes a day only before both cutoffs, and to their own round or an offered one" {
  expect may_change_day("ann", one_bouquet(0), 2, 1)
  expect not may_change_day("ann", one_bouquet(0), 2, 0)
  expect not may_change_day("ann", changed_to(2, 0), 0, 0)
  expect not may_change_day("ann", changed_to(0, 0, usual: 2), 2, 0)
  expect may_change_day("flo", one_bouquet(0), 3, 1)
    and not may_change_day("ann", one_bouquet(0), 3, 1)
  expect may_change_day("ann", changed_to(0, 1, usual: 3), 3, 1)
  expect may_change_day("ann", changed_to(3, 1), 2, 2)
}

test "a switch replaces the changed days from its start on, and no earlier one" {
  old_run = Run { ..one_bouquet(0), rota: changed_to(2, 1).rota.with_day(week(2), 2) }
  rota = old_run.rota.switched(1, week(2))
  expect [0, 1, 2].map(it => rota.round_in(week(it))) == [0, 2, 1] and rota.usual_in(week(1)) == 0
  expect may_set_rota("ann", old_run, rota)
    and not may_set_rota(each("ann", "flo"), old_run, rota.usual())
}

test "a customer can't change their run in any other way, or their name or payments" {
  expect not may_edit("ann", it => { it.run.first_week = week(1) })
  expect not may_edit("ann", it => { it.run.missed.add(week(0)) })
  expect not may_edit("ann", it => { it.customer.name = "Bo" })
  expect not may_edit("ann", it => { it.payments[0].note = "Paid twice" })
}

test "only a scheduled bouquet is delivered, and not before its week" {
  expect may_edit("flo", it => { it.run.delivered[week(0)] = date("2027-03-05") })
  expect not may_edit("ann", it => { it.run.delivered[week(0)] = date("2027-03-05") })
  wrong_week = week(each(-1, 1))
  expect not may_edit("flo", it => { it.run.delivered[wrong_week] = date("2027-03-05") })
}

test "only a scheduled bouquet is missed, and not before its week" {
  expect may_edit("flo", it => { it.run.missed.add(week(0)) })
  wrong_week = week(each(-1, 1))
  expect not may_edit("flo", it => { it.run.missed.add(wrong_week) })
  missed = Run { ..one_bouquet(0), missed: week_set([0]) }
  expect not may_replace(one_bouquet(0), missed, closed: [0])
}

test "a run only sets aside a week that had no bouquet and is past its cutoff" {
  old_run = one_bouquet(-1)
  expect may_replace(old_run, Run { ..old_run, set_aside: week_set([0]) })
  expect not may_replace(old_run, Run { ..old_run, set_aside: week_set([each(-1, 1)]) })
  expect not may_replace(old_run, Run { ..old_run, set_aside: week_set([0]) }, closed: [-1])
}

test "no bouquet lands on a day that has passed, unless its mark is taken back" {
  old_run = one_bouquet(-2)
  expect not may_replace(old_run, Run { ..old_run, bought: 2 })
  expect may_replace(old_run, Run { ..old_run, bought: 2 }, closed: [-1])
  expect not may_replace(old_run, Run { ..old_run, missed: week_set([-2]) })
  expect not may_replace(old_run, one_bouquet(-1))
  expect may_replace(Run { ..old_run, missed: week_set([-2]) }, old_run)
  var delivered = copy old_run
  delivered.delivered[week(-2)] = date("2027-02-19")
  expect may_replace(delivered, old_run)
}

test "a refund takes no mark, and no bouquet whose day has passed" {
  old_run = Run { ..one_bouquet(-1), bought: 3 }
  expect may_replace(old_run, Run { ..old_run, bought: each(1, 2) })
  expect not may_replace(old_run, Run { ..old_run, bought: 0 })
  expect not may_replace(old_run, Run { ..old_run, bought: 2, paused: week_set([-1]) })
  var delivered = copy old_run
  delivered.delivered[week(-1)] = date("2027-02-26")
  for marked in [delivered, Run { ..old_run, missed: week_set([-1]) }] {
    expect may_replace(marked, Run { ..marked, bought: 1 })
    expect not may_replace(marked, Run { ..old_run, bought: 1 })
  }
}

test "new settings move no bouquet into or out of the past" {
  (tuesdays, wednesdays) = (delivering_on(:tuesday), delivering_on(:wednesday))
  still_tuesday = Shop { ..tuesdays, time_zone: "America/Chicago" }
  for (old_shop, shop) in [
    (wednesdays, tuesdays),
    (tuesdays, wednesdays),
    (tuesdays, still_tuesday),
  ] {
    expect not may_change_settings(old_shop, shop, one_bouquet(0))
    expect may_change_settings(old_shop, shop, one_bouquet(-1))
    expect may_change_settings(old_shop, shop, one_bouquet(1))
  }

  expect may_change_settings(Shop {}, wednesdays, one_bouquet(0))
}

test "a new delivery day puts no bouquet inside a trip, unless its week was resumed" {
  (saturdays, weekend) = (delivering_on(:saturday), in_march(13, 14))
  var run = one_bouquet(1)
  run.trips.enter(weekend, weekend.from)
  expect not may_change_settings(Shop {}, saturdays, run)
  expect may_change_settings(Shop {}, saturdays, Run { ..run, away: week_set([1]) })
  expect may_change_settings(Shop {}, delivering_on(:thursday), run)
  run.trips.resume(week_set([1]))
  expect may_change_settings(Shop {}, saturdays, run)
}

test "a reopening puts no bouquet inside a trip" {
  var run = one_bouquet(1), before = State {}
  run.trips.enter(in_march(11, 13), date("2027-03-01"))
  before.closures.put(week(1), closed_for(0))
  for is_taken_over in [false, true] {
    if is_taken_over { run.away.add(week(1)) }
    before.subscriptions.put("1", row_with(run))
    expect is_allowed_from(before, "flo", db => db.closures.remove(week(1))) == is_taken_over
  }
}

test "a new run can't start in the past, or with weeks that are marked or set aside" {
  fresh = one_bouquet(0)
  var delivered = copy fresh
  delivered.delivered[week(0)] = date("2027-03-05")
  for run in [
    one_bouquet(-1),
    delivered,
    Run { ..fresh, missed: week_set([0]) },
    Run { ..fresh, set_aside: week_set([0]) },
  ] {
    expect not is_allowed("flo", db => db.subscriptions.put("3", row_with(run)))
  }
}

test "a subscription that has had a delivery isn't deleted" {
  expect is_allowed("flo", db => db.subscriptions.remove("1"))
  expect not is_allowed("flo", db => db.subscriptions.remove("begun"))
}

test "what was saved before there were rounds opens as one round" {
  timetable = Timetable { delivery_day: :thursday, cutoff_day: :monday, cutoff_hour: 7 }
  shop = ShopV1 { name: "Fern", time_zone: "Europe/Oslo", timetable, running_out_at: 5 }
  expect reopened<ShopV1, Shop>(shop) == Shop {
    name: "Fern",
    time_zone: "Europe/Oslo",
    rounds: [Round { timetable }],
    running_out_at: 5,
  }

  mondays = FormerDay { day: :monday, until: week(0) }
  expect reopened<List<FormerDay>, FormerDays>([mondays]) == FormerDays { by_round: [[mondays]] }
  expect reopened<Reason, ClosedRounds>("Vacation")?.reasons.get(each(0, 6)) == "Vacation"
}

type Few = Int where 0 <= it <= 5
type TripStep = enter(Few) | cancel(Few) | resume(Few) | upgrade

test "trips that each kept their own resumed weeks open with the same ones, and go on alike" (
  steps: List<TripStep>,
) {
  var earlier = Map<Trip, Set<Week>>(), trips = Trips {}
  for step in steps + [TripStep.upgrade] {
    match step {
      :enter(day) => {
        earlier[in_march(day, 31)] = Set()
        trips.enter(in_march(day, 31), date("2027-03-01"))
      }
      :cancel(day) => {
        _ = earlier.swap_remove(in_march(day, 31))
        _ = trips.entered.swap_remove(in_march(day, 31))
      }
      :resume(number) => {
        for trip in earlier.keys() { earlier[trip].add(week(number)) }
        trips.resume(week_set([number]))
      }
      :upgrade => trips = reopened<Map<Trip, Set<Week>>, Trips>(earlier) else panic("it won't open")
    }

    expect Set.of(trips.entered.keys()) == Set.of(earlier.keys())
    for trip, resumed in earlier {
      for number in 0..=5 {
        expect trips.is_resumed(week(number), trip) == resumed.has(week(number))
      }
    }
  }
}

fn reopened<Old: store.Row, New: store.Row + Owned>(saved: Old) -> New? {
  var cell = List<u8>()
  bytes.write_row(saved, edit cell)
  bytes.read_row<New>(cell)
}
