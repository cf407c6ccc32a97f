import calls { Edit, Seen }
import json
import server/access_test { Customer }
import server/scenarios { TestClient, anonymous }
import server/two_worlds
import ./amendments
import ./closures
import ./customers
import ./day_changes { DayChoice }
import ./deliveries
import ./helpers {
  change_day, customer_named, date, fridays, in_march, invited, joined, marking, offices,
  offices_on, sell, selling, set_rounds, signed_in, switch_to, tuesdays, week, weeks,
}
import ./main { play }
import ./pauses
import ./people
import ./roster
import ./state { Round }
import ./subscriptions { Balance, Timing }
import ./switches { SwitchPlan }
import ./trips

// This fails if a user can see or change what's another's, or use what's only for staff. It finds
// each export by itself. What's meant for everyone is listed here.
test "each route keeps users apart" with scenarios {
  set_time_limit(5m)
  access_test.run(play, set_up_users, [
    :shared("/_calls/account/join"),
    :shared("/_calls/closures/upcoming"),
    :shared("/_calls/reset/*"),
    :shared("/_calls/shop/settings"),
  ])
}

// The test above lets a `:shared` route send anything. This one plays a scene twice, changing only
// a secret, and fails if any route then sends an outsider something different.
test "only florists can tell a customer's email address, or where and when their flowers go"
    with scenarios {
  set_time_limit(5m)
  two_worlds.run(play, worlds => {
    (admin, (bo, _)) = (signed_in("admin"), invited("bo"))
    set_rounds([Round {}, offices])
    his = sell("bo", 4)
    _ = worlds.secretly_either(
      owner: admin,
      outsiders: [bo, anonymous()],
      () => admin.post_call(selling("ann", 12)),
      () => admin.post_call(selling("amy", 3, :every_other_week)),
    )

    // The test can't try every combination of a trip's inputs by itself, or make up a pause's.
    hers = admin.send(Server.roster.all())[1].id
    for outsider in [bo, anonymous()] {
      for id in [his, hers] {
        _ = outsider.post_call(Server.trips.plan(id, date("2027-03-08"), date("2027-03-28")))
        _ = outsider.post_call(Server.pauses.pause(id, weeks(1, 2)))
        _ = outsider.post_call(Server.pauses.resume(id, weeks(1, 2)))
        _ = outsider.post_call(Server.switches.plan(id, tuesdays))
        _ = outsider.post_call(Server.day_changes.other_days(id, week(2)))
        _ = outsider.post_call(Server.day_changes.other_days(id, week(0)))
      }
    }

    try_florists_changes(bo, hers)
  })
}

test "a customer can't tell whether someone else's subscription exists" with scenarios {
  set_time_limit(5m)
  two_worlds.run(play, worlds => {
    (admin, (bo, _), _) = (signed_in("admin"), invited("bo"), invited("ann"))
    _ = sell("bo", 4)
    sale = worlds.secretly(
      owner: admin,
      outsiders: [bo, anonymous()],
      () => admin.post_call(selling("ann", 12)),
    )
    hers = json.decode<Text>(sale.body)
    _ = bo.post_call(Server.pauses.pause(hers, weeks(1, 2)))
    _ = bo.post_call(Server.pauses.resume(hers, weeks(1, 2)))
    _ = bo.post_call(Server.trips.add(hers, in_march(8, 28)))
    _ = bo.post_call(Server.trips.cancel(hers, in_march(8, 28)))
    try_florists_changes(bo, hers)
  })
}

test "only florists can tell whom they've invited" with scenarios {
  set_time_limit(5m)
  two_worlds.run(play, worlds => {
    (admin, (bo, _)) = (signed_in("admin"), invited("bo"))
    _ = worlds.secretly_either(
      owner: admin,
      outsiders: [bo, anonymous()],
      () => admin.post_call(Server.people.invite("Ann", "ann@example.com", :customer)),
      () => admin.post_call(Server.people.invite("Ann", "amy@example.com", :customer)),
    )

    try_florists_changes(bo, sell("bo", 4))
  })
}

// two_worlds can't make up arguments for these. They're the ones that would find out about Ann.
fn try_florists_changes(customer: TestClient, id: Str) {
  timing = Seen.of(Timing { id, rhythm: :weekly, next_week: week(0) })
  ann = customer_named("ann")
  switching = Seen.of(SwitchPlan { id, round: 0, starts: date("2027-03-05"), dates: [] })
  friday = DayChoice { id, week: week(1), round: 0, date: date("2027-03-12"), is_usual: true }
  for outsider in [copy customer, anonymous()] {
    _ = outsider.post_call(Server.switches.plan(id, 0))
    _ = outsider.post_call(Server.switches.switch_round(switching))
    _ = outsider.post_call(Server.day_changes.other_days(id, week(1)))
    _ = outsider.post_call(Server.day_changes.other_days(id, week(0)))
    _ = outsider.post_call(Server.day_changes.change(Seen.of(friday)))
    _ = outsider.post_call(Server.amendments.delete(Seen.of(Balance {
      id,
      bought: 12,
      delivered: 0,
    })))

    _ = outsider.post_call(selling("ann", 12))
    _ = outsider.post_call(Server.customers.invite_again(id))
    _ = outsider.post_call(Server.amendments.set_customer(id, Edit.of(ann, ann)))
    _ = outsider.post_call(Server.amendments.reschedule(timing, :weekly, week(1)))
    _ = outsider.post_call(Server.closures.close(weeks(1, 2), ""))
    _ = outsider.post_call(Server.closures.reopen(weeks(1, 2)))
    _ = outsider.post_call(Server.deliveries.plan_undo(id, week(0)))
  }
}

// List what a lower role may use after `except`, so that a route that's added later is refused too.
const only_for_admins = """
  /_calls/people/* except /_calls/people/list /_calls/people/invite /_calls/people/withdraw
  /_calls/people/set_disabled
  """

// This is called for each of two users, on one server. If the test can't make an export work, it
// prints a line to add here, and a release waits for that.
fn set_up_users(name: Str) -> Customer {
  (user, signed_out, admin) = (joined(name), joined("old-{name}"), signed_in("admin"))
  expect signed_out.post("/_calls/sign_out", "").status() == 204
  ((clerk, _), (leaver, leaver_id)) =
    (invited("clerk-{name}", :florist), invited("left-{name}", :florist))
  id = sell(name, 12)
  admin.send(marking(id, 0))
  user.send(Server.pauses.pause(id, weeks(1, 3)))
  user.send(Server.pauses.resume(id, weeks(2, 2)))
  _ = user.send(Server.trips.plan(id, date("2027-04-01"), date("2027-04-20")))
  for trip in [in_march(13, 14), in_march(20, 28)] { _ = user.send(Server.trips.add(id, trip)) }

  user.send(Server.trips.cancel(id, in_march(13, 14)))
  set_rounds([Round {}, offices, offices_on(:sunday)])
  switch_to(user, id, tuesdays)

  // This gives “Change day” a day to rule out, as well as one to offer.
  admin.send(Server.closures.close(weeks(6, 6), "", rounds: [2]))
  change_day(user, id, 6, fridays)
  Customer {
    people: [user],
    staff: [copy admin, copy clerk],  // They may see every user's data.
    staff_only: [
      "/_calls/amendments/* except /_calls/amendments/set_delivery",
      "/_calls/board/*",
      "/_calls/closures/* except /_calls/closures/upcoming",
      "/_calls/people/*",
      "/_calls/deliveries/*",
      "/_calls/customers/*",
      "/_calls/notices/*",
      "/_calls/roster/*",
      "/_calls/sales/*",
      "/_calls/shop/* except /_calls/shop/settings",
    ],
    refused: [(signed_out, "/_calls/account/my_name"), (clerk, only_for_admins)],
    leavers: [(leaver, admin.new_call(Server.people.set_disabled(leaver_id, true)))],
  }
}
