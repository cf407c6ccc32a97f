// Trips, and what becomes of them when the shop changes its delivery day.
import calls { Seen }
import random
import tasks
import test_tabs { css }
import server/scenarios { anonymous, checkpoint, wait }
import ./amendments
import ./calendar { Weekday }
import ./closures
import ./day_changes
import ./deadlines
import ./deliveries
import ./helpers {
  calendar_on, date, date_of, dates, enter, figures, fridays, in_march, joined, lists, mailed,
  marking, move_to, numbers, offices, round_on, run_of, save_settings, saving_settings, seen, sell,
  set_rounds, signed_in, switch_to, two_rounds, week, weeks,
}
import ./main { play }
import ./pauses
import ./sales
import ./state { Shop }
import ./subscriptions

with scenarios

// ## Entering a trip

test "a trip may begin in a week whose cutoff has passed, unless that week has a bouquet" {
  play(() => {
    (ann, due, not_due) = (joined("ann"), sell("ann", 2), sell("ann", 2, from: 1))
    wait(2 * 24h)
    (from, through) = (date("2027-03-04"), date("2027-03-14"))
    expect ann.send(Server.trips.plan(due, from, through)) fails e
      and e.message == "The cutoff for March 5 has passed, so only the shop can change that week."
    expect ann.send(Server.trips.plan(not_due, from, through)) == TripPlan {
      span: weeks(1, 1),
      moved: [date("2027-03-12")],
      ends: date("2027-03-26"),
      too_late: [date("2027-03-05")],
    }

    signed_in("admin").send(Server.pauses.pause(due, weeks(0, 0)))
    expect ann.send(Server.trips.plan(due, from, through)).too_late.is_empty()
  })
}

test "a trip with impossible dates is refused in words" {
  play(() => {
    (ann, id) = (joined("ann"), sell("ann", 2))
    for (from, through, reason) in [
      ("2027-03-20", "2027-03-10", "can't be before the first"),
      ("2026-03-06", "2026-03-20", "has already passed"),
      ("0027-03-06", "2027-03-20", "has already passed"),
      ("2027-03-06", "2207-03-20", "Check the year"),
      ("2027-03-06", "9999-12-31", "Check the year"),
    ] {
      expect ann.send(Server.trips.plan(id, date(from), date(through))) fails e
        and e.message.contains(reason)
      expect ann.send(Server.trips.add(id, Trip {
        from: date(from),
        through: date(through),
      })) fails e and e.message.contains(reason)
    }
  })
}

test "a customer sees what a trip would do, pauses for it, and cancels it" with test_tabs {
  play(() => {
    (ann, _) = (joined("ann"), sell("ann", 4))
    signed_in("admin").send(Server.closures.close(weeks(2, 2), "Vacation"))
    tab = ann.open_tab("/")
    tab.click("Pause for a trip")
    tab.type("First day away", "2027-03-10")
    tab.type("Last day away", "2027-03-09")
    expect tab.is_visible("The last day away can't be before the first.")
    tab.type("Last day away", "2027-03-28")
    expect tab.is_visible(
      "This moves 2 bouquets (Mar 12 and Mar 26), so the last one will come on Apr 16, 2027."
    )
    tab.click("Pause these dates")
    expect figures(tab) == ["4", "0", "4", "Apr 16, 2027"]
    expect tab.texts(css(".time-off p")) == ["Mar 10, 2027 – Mar 28, 2027", "Mar 19, 2027"]
    expect tab.texts(css(".time-off small")) == ["Trip", "Shop closed: Vacation"]
    tab.click("Cancel the trip for Mar 10, 2027 – Mar 28, 2027")
    expect figures(tab) == ["4", "0", "4", "Apr 2, 2027"]
  })
}

test "a customer is told if it's too late for a trip's pause to cover its first week"
    with test_tabs {
  play(() => {
    (ann, florist, id) = (joined("ann"), signed_in("admin"), sell("ann", 2, :every_other_week))
    florist.send(Server.closures.close(weeks(0, 0), ""))
    wait(2 * 24h)
    tab = ann.open_tab("/")
    tab.click("Pause for a trip")
    tab.type("First day away", "2027-03-06")
    tab.type("Last day away", "2027-03-14")
    expect tab.is_visible("No bouquet is due in those dates now. A pause will keep it that way.")
    tab.type("First day away", "2027-03-04")
    expect tab.texts(css("dialog .alert")) == [
      "No bouquet is due in those dates now.",
      "Mar 5 is past its cutoff, so it isn't paused yet. It has no bouquet, and won't get one while this trip stands.",
    ]

    tab.click("Pause these dates")
    florist.send(Server.closures.reopen(weeks(0, 0)))
    expect dates(ann, id) == ["March 19", "April 2"]
  })
}

test "a pause whose year was mistyped doesn't pass for a short one" with test_tabs {
  play(() => {
    (ann, _) = (joined("ann"), sell("ann", 2))
    tab = ann.open_tab("/")
    tab.click("Pause for a trip")
    tab.type("First day away", "2027-03-03")
    tab.type("Last day away", "2028-03-14")
    tab.click("Pause these dates")
    expect tab.texts(css(".time-off p")) == ["Mar 3, 2027 – Mar 14, 2028"]
    expect tab.is_visible("Next bouquet on Friday, March 17, 2028")
    expect signed_in("admin").open_tab("/running-out").texts(css(".renewals small"))
      == ["2 of 2 left · ends Mar 24, 2028"]
  })
}

// ## What becomes of a trip afterward

test "a trip keeps its dates, and its pause follows the delivery day" with test_tabs {
  play(() => {
    (ann, id) = (joined("ann"), sell("ann", 4))
    tab = ann.open_tab("/")
    tab.click("Pause for a trip")
    tab.type("First day away", "2027-03-13")
    tab.type("Last day away", "2027-03-21")
    tab.click("Pause these dates")
    expect dates(ann, id) == ["March 5", "March 12", "March 26", "April 2"]
    move_to(:saturday)
    expect dates(ann, id) == ["March 6", "March 27", "April 3", "April 10"]
    move_to(:friday)
    expect dates(ann, id) == ["March 5", "March 12", "March 26", "April 2"]
    wait(5s)
    expect tab.texts(css(".time-off p")) == ["Mar 13, 2027 – Mar 21, 2027"]
  })
}

test "a trip with no delivery day in it is kept, and can be canceled" with test_tabs {
  play(() => {
    (ann, id) = (joined("ann"), sell("ann", 4))
    enter(ann, id, in_march(13, 14))
    expect dates(ann, id) == ["March 5", "March 12", "March 19", "March 26"]
    tab = ann.open_tab("/")
    tab.click("Pause Mar 26")
    expect tab.texts(css(".time-off p")) == ["Mar 13, 2027 – Mar 14, 2027", "Mar 26, 2027"]
    move_to(:saturday)
    expect dates(ann, id) == ["March 6", "March 20", "April 3", "April 10"]
    tab.click("Cancel the trip for Mar 13, 2027 – Mar 14, 2027")
    expect dates(ann, id) == ["March 6", "March 13", "March 20", "April 3"]
    expect tab.texts(css(".time-off p")) == ["Mar 27, 2027"]
  })
}

test "a trip's week that was resumed stays so, until the trip is entered again" {
  play(() => {
    (ann, id) = (joined("ann"), sell("ann", 4))
    enter(ann, id, in_march(8, 28))
    ann.send(Server.pauses.resume(id, weeks(2, 2)))
    expect dates(ann, id) == ["March 5", "March 19", "April 2", "April 9"]
    move_to(:saturday)
    expect dates(ann, id) == ["March 6", "March 20", "April 3", "April 10"]
    enter(ann, id, in_march(8, 28))
    move_to(:friday)
    expect dates(ann, id) == ["March 5", "April 2", "April 9", "April 16"]
    expect ann.send(Server.subscriptions.one(id)).trips == [in_march(8, 28)]
  })
}

test "a trip frees no week that's paused on its own or by another trip" {
  is_canceled = each(true, false)
  play(() => {
    (ann, id) = (joined("ann"), sell("ann", 2))
    ann.send(Server.pauses.pause(id, weeks(1, 1)))
    for trip in [in_march(12, 12), in_march(19, 19), in_march(18, 21)] { enter(ann, id, trip) }
    expect ann.send(Server.subscriptions.one(id)).pauses.is_empty()
    if is_canceled {
      for day in [12, 19] { ann.send(Server.trips.cancel(id, in_march(day, day))) }
      expect dates(ann, id) == ["March 5", "March 26"]
    }

    move_to(:saturday)
    expect dates(ann, id) == ["March 6", "March 27"]
  })
}

test "the cutoff doesn't stop a trip from following the delivery day" {
  play(() => {
    (ann, early, late) = (joined("ann"), sell("ann", 1), sell("ann", 1))
    enter(ann, early, in_march(4, 5))
    enter(ann, late, in_march(6, 7))
    wait(2 * 24h)
    move_to(:saturday)
    expect dates(ann, early) == ["March 6"] and dates(ann, late) == ["March 13"]
  })
}

test "a trip's week stays as it is if its new day has passed" {
  play(() => {
    (ann, id) = (joined("ann"), sell("ann", 1))
    enter(ann, id, in_march(4, 5))
    wait(2 * 24h)
    move_to(:tuesday)
    expect dates(ann, id) == ["March 9"]
  })
}

test "a trip takes over a marked week at Undo, which asks first" with test_tabs {
  (outcome, noun) = each((deliveries.Mark.delivered, "delivery"), (deliveries.Mark.missed, "miss"))
  play(() => {
    ((id, _, _), ann, florist) = (two_rounds(), signed_in("ann"), signed_in("admin"))
    wait(4 * 24h)
    florist.send(marking(id, 0, outcome))
    enter(ann, id, in_march(6, 7))
    set_rounds([round_on(:saturday), offices])
    expect florist.send(Server.deliveries.unmark(id, week(0), outcome)) fails e
      and e.message == "That bouquet would now be owed on April 3. Click Undo again to confirm it."

    tab = florist.open_tab("/week")
    tab.click("Undo for ann")
    expect tab.has_text(css("dialog"), "it would be owed on Saturday, April 3, 2027")
    tab.click("Keep it {outcome.name}")
    expect florist.send(Server.subscriptions.one(id)).slots[0].status.name == outcome.name
    tab.click("Undo for ann")
    tab.click("Undo the {noun}")
    expect dates(ann, id) == ["March 13", "March 20", "March 27", "April 3"]
    expect tab.texts(css(".skipped li")) == ["ann"]
  })
}

test "a trip takes over a week that was past its cutoff, when the shop reopens it" {
  play(() => {
    ((id, _, _), ann, florist) = (two_rounds(), signed_in("ann"), signed_in("admin"))
    florist.send(Server.closures.close(weeks(0, 0), "", rounds: [fridays]))
    wait(2 * 24h)
    enter(ann, id, in_march(4, 14))
    since = checkpoint()
    florist.send(Server.closures.reopen(weeks(0, 0), rounds: [fridays]))
    expect dates(ann, id) == ["March 19", "March 26", "April 2", "April 9"]
    expect mailed(since) == ["cy"] and lists(florist) == ["2027-03-02: bo", "2027-03-05: cy"]

    florist.send(Server.pauses.resume(id, weeks(0, 0)))
    set_rounds([round_on(:saturday), offices])
    expect dates(ann, id) == ["March 6", "March 20", "March 27", "April 3"]
  })
}

test "a trip takes over a week past its cutoff when a later cutoff or a reschedule frees it" {
  change = each("cutoff, then renew", "renew, then cutoff", "reschedule")
  play(() => {
    (ann, florist, id) = (joined("ann"), signed_in("admin"), sell("ann", 1))
    florist.send(marking(id, 0))
    wait(9 * 24h)  // It's Wednesday, March 10, and this week's cutoff has passed.
    enter(ann, id, in_march(11, 13))
    if change == "cutoff, then renew" { set_rounds([round_on(:friday, cutoff_day: :thursday)]) }
    florist.send(Server.sales.renew(seen(florist, id), 1, ""))
    if change == "renew, then cutoff" { set_rounds([round_on(:friday, cutoff_day: :thursday)]) }
    if change == "reschedule" {
      timing = Seen.of(florist.send(Server.subscriptions.one(id)).timing)
      florist.send(Server.amendments.reschedule(timing, :weekly, week(1)))
    }

    expect dates(ann, id) == ["March 19"]
  })
}

test "a bouquet that an earlier release put inside a trip keeps its date" {
  var run = run_of(2)
  run.trips.enter(in_march(4, 6), date_of(0))
  take_over(edit run, Set(), calendar_on("2027-03-03"), run.schedule(Set()), week(0))
  expect numbers(run) == [0, 1]
}

test "canceling a trip frees a week past its cutoff only for a florist" {
  play(() => {
    (ann, hers, theirs) = (joined("ann"), sell("ann", 1), sell("ann", 1))
    for id in [hers, theirs] { enter(ann, id, in_march(4, 14)) }
    wait(2 * 24h)
    ann.send(Server.trips.cancel(hers, in_march(4, 14)))
    signed_in("admin").send(Server.trips.cancel(theirs, in_march(4, 14)))
    expect dates(ann, hers) == ["March 12"] and dates(ann, theirs) == ["March 5"]
    move_to(:saturday)
    expect dates(ann, hers) == ["March 13"]
  })
}

test "a trip covers its subscription's renewal, but not the customer's next subscription" {
  play(() => {
    (ann, florist, first) = (joined("ann"), signed_in("admin"), sell("ann", 2))
    enter(ann, first, in_march(17, 28))
    second = sell("ann", 2, from: 2)
    florist.send(Server.sales.renew(seen(florist, first), 2, ""))
    expect dates(ann, first) == ["March 5", "March 12", "April 2", "April 9"]
    expect dates(ann, second) == ["March 19", "March 26"]
  })
}

test "nobody can enter or cancel someone else's trip" {
  play(() => {
    (ann, bo, id) = (joined("ann"), joined("bo"), sell("ann", 2))
    enter(ann, id, in_march(8, 14))
    canceling = Server.trips.cancel(id, in_march(8, 14))
    expect enter(bo, id, in_march(1, 7)) fails e and e.kind is :not_found
    expect bo.send(canceling) fails e and e.kind is :not_found
    expect anonymous().send(canceling) fails e and e.kind is :signed_out
    expect dates(ann, id) == ["March 5", "March 19"]
  })
}

test "a customer is told if a cutoff passes while they're entering a trip" with test_tabs {
  play(() => {
    (ann, _) = (joined("ann"), sell("ann", 2, from: 1))
    wait(32h + 59m)
    tab = ann.open_tab("/")
    wait(50s)
    tab.click("Pause for a trip")
    tab.type("First day away", "2027-03-04")
    tab.type("Last day away", "2027-03-09")
    expect tab.count(css("dialog .too-late")) == 0
    wait(11s)
    tab.click("Pause these dates")
    expect tab.screen().contains("Mar 5 is past its cutoff")
    expect tab.texts(css(".time-off p")) == ["Mar 4, 2027 – Mar 9, 2027"]
  })
}

test "on any delivery day, bouquets come in the first weeks when the customer is home" {
  seed = each(1..=20)
  play(() => {
    (ann, id) = (joined("ann"), sell("ann", 8))
    var rng = random.new(seed), days_away = Set<Int>()
    for _ in 0..3 {
      first = rng.below(50)
      last = first + rng.below(16)
      enter(ann, id, Trip { from: date_of(first), through: date_of(last) })
      for day in first..=last { days_away.add(day) }
    }

    (paused, closed) = (rng.below(8), rng.below(8))
    ann.send(Server.pauses.pause(id, weeks(paused, paused)))
    signed_in("admin").send(Server.closures.close(weeks(closed, closed), ""))
    open_weeks = List.filled_by(30, i => i).filter(it => it != paused and it != closed)
    for _ in 0..5 {
      weekday = rng.below(7)
      move_to(Weekday.all[weekday])
      at_home = open_weeks.map(it => 7 * it + weekday).filter(day => not days_away.has(day))
      expect dates(ann, id) == at_home[..8].map(day => deadlines.day_text(date_of(day)))
    }
  })
}

test "a trip that's entered while the delivery day is changing pauses the new days" {
  play(() => {
    (ann, florist, id) = (joined("ann"), signed_in("admin"), sell("ann", 4))
    moving = saving_settings(florist, shop => { shop.rounds = [round_on(:saturday)] })
    simulate(only: [], () => {
      _ = tasks.map_index(2, turn => match turn {
        0 => enter(ann, id, in_march(13, 21))
        else => _ = florist.send(moving)
      })
    })

    expect dates(ann, id) == ["March 6", "March 27", "April 3", "April 10"]
  })
}

// ## The limit on trips

const too_many = "A subscription can have at most 20 trips that aren't over. Cancel one first."

fn in_june(day: Int) -> Trip { in_march(92 + day, 92 + day) }

test "a subscription has at most 20 trips that aren't over, whoever enters them" with test_tabs {
  play(() => {
    (ann, florist, id) = (joined("ann"), signed_in("admin"), sell("ann", 12))
    for day in 1..=20 { enter(ann, id, in_june(day)) }
    for client in [copy ann, florist] {
      expect enter(client, id, in_june(21)) fails e and e.message == too_many
    }

    enter(ann, id, in_june(1))
    ann.send(Server.trips.cancel(id, in_june(20)))
    enter(ann, id, in_june(21))
    expect enter(ann, id, in_june(22)) fails e and e.message == too_many

    tab = ann.open_tab("/")
    tab.click("Pause for a trip")
    for field in ["First day away", "Last day away"] { tab.type(field, "2027-06-22") }
    expect tab.is_visible(too_many) and not tab.is_visible("Pause these dates")
    tab.close()

    wait(92 * 24h)  // It's June 1, so that trip isn't over yet.
    expect enter(signed_in("ann"), id, in_june(22)) fails e and e.message == too_many
    wait(24h)
    enter(signed_in("ann"), id, in_june(22))
    expect signed_in("ann").send(Server.subscriptions.one(id)).trips
      == (List.filled_by(18, i => i + 2) + [21, 22]).map(in_june)
  })
}

test "a subscription that already has over 20 trips keeps them, and can still replace one" {
  var trips = Trips { entered: Map.of(List.filled_by(30, i => in_june(i + 1)), trip => (trip, 0)) }
  expect trips.has_room_for(in_june(1), date_of(0))
    and not trips.has_room_for(in_june(31), date_of(0))
  trips.enter(in_june(1), date_of(0))
  expect trips.not_over(date_of(0)).size == 30
}

test "a trip that has just ended still counts if a new time zone turns the clock back" {
  play(() => {
    (ann, id) = (joined("ann"), sell("ann", 2))
    enter(ann, id, in_march(2, 2))
    wait(40h)  // It's 1 AM on March 3, and still March 2 in Chicago.
    enter(ann, id, in_june(1))
    save_settings(shop => {
      shop = Shop { time_zone: "America/Chicago", rounds: [round_on(:tuesday)] }
    })

    expect dates(ann, id) == ["March 9", "March 16"]
  })
}

// A florist's changes read every subscription, so one that could be grown without end would stop
// them. Six years of paused weeks, at under 40 bytes each, fit in this.
test "whatever a customer asks for, day after day, their subscription stays small" {
  set_time_limit(5m)
  seed = each(1..=3)
  play(() => {
    (id, _, _) = two_rounds()
    var rng = random.new(seed)
    for day in 0..120 {
      (ann, open) = (signed_in("ann"), day / 7 + 2)
      for _ in 0..6 {
        from = day + rng.below(3)
        through = from + if rng.below(50) == 0 { rng.below(1800) } else { rng.below(3) }
        trip = Trip { from: date_of(from), through: date_of(through) }
        expect ann.post_call(Server.trips.add(id, trip)).status() is 200 | 400
      }

      ann.send(Server.pauses.pause(id, weeks(open, open + rng.below(258))))
      next = ann.send(Server.subscriptions.one(id)).slots.last() else panic("she has bouquets")
      for choice in ann.send(Server.day_changes.other_days(id, next.week)).choices {
        ann.send(Server.day_changes.change(Seen.of(choice)))
      }

      ann.send(Server.pauses.resume(id, weeks(open, open + rng.below(258))))
      if rng.below(10) == 0 { switch_to(ann, id, rng.below(2)) }
      if day % 10 == 9 {
        expect scenarios.stored_rows("subscriptions").all(row => row.value.size < 6 * 52 * 40)
      }

      wait(24h, jumps: 1)
    }
  })
}
