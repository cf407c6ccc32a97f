import calls { Seen }
import test_tabs { css }
import server/scenarios { wait }
import ./amendments
import ./closures
import ./helpers {
  date, dates, joined, marking, move_to, seen, sell, signed_in, tiles, week, weeks,
}
import ./main { play }
import ./pauses
import ./sales
import ./subscriptions

with scenarios

test "a bouquet counts once, however often it's marked, and the mark can be taken back" {
  play(() => {
    (florist, id) = (signed_in("admin"), sell("ann", 2))
    for _ in 0..2 { florist.send(marking(id, 0)) }
    expect dates(florist, id) == ["March 12"]
    expect florist.send(marking(id, 0, :missed)) fails e
      and e.message == "ann's bouquet for March 5 is already marked as delivered."
    expect florist.send(Server.pauses.pause(id, weeks(0, 1))) fails e
      and e.message == "The bouquet for March 5 has already been delivered."
    expect florist.send(Server.deliveries.unmark(id, week(0), :missed)) fails e
      and e.message == "Someone has since marked that bouquet as delivered."
    florist.send(Server.deliveries.unmark(id, week(0), :delivered))
    expect dates(florist, id) == ["March 5", "March 12"]
  })
}

test "a bouquet can't be marked before its week, or once it's been paused" {
  play(() => {
    (florist, ann, bo) = (signed_in("admin"), sell("ann", 2), sell("bo", 2))
    expect florist.send(marking(ann, 1)) fails e
      and e.message == "The bouquets for March 12 can't be marked until that week."
    florist.send(Server.pauses.pause(bo, weeks(0, 0)))
    expect florist.send(Server.deliveries.mark([ann, bo], week(0), 0, :delivered)) fails e
      and e.message == "bo has no bouquet scheduled for March 5, so nothing was marked."
    expect dates(florist, ann) == ["March 5", "March 12"]
  })
}

test "a bouquet that was missed weeks ago is made up in the first open week" {
  play(() => {
    id = sell("ann", 1)
    wait(16 * 24h)  // It's Wednesday, March 17, and this week's cutoff has passed.
    florist = signed_in("admin")
    expect dates(florist, id) == ["March 5"]
    florist.send(marking(id, 0, :missed))
    expect dates(florist, id) == ["March 26"]
    florist.send(Server.deliveries.unmark(id, week(0), :missed))
    expect dates(florist, id) == ["March 5"]
  })
}

test "a miss leaves a bouquet that a closure has moved where it is" {
  play(() => {
    id = sell("ann", 2)
    signed_in("admin").send(Server.closures.close(weeks(1, 1), ""))
    wait(16 * 24h)
    florist = signed_in("admin")
    florist.send(marking(id, 0, :missed))
    expect dates(florist, id) == ["March 19", "March 26"]
  })
}

test "taking back a mark leaves a bouquet that a closure has moved where it is" {
  outcome = each(Mark.delivered, Mark.missed)
  play(() => {
    id = sell("ann", 2)
    signed_in("admin").send(Server.closures.close(weeks(1, 1), ""))
    signed_in("admin").send(marking(id, 0, outcome))
    wait(16 * 24h)
    florist = signed_in("admin")
    florist.send(Server.deliveries.unmark(id, week(0), outcome))
    expect dates(florist, id) == ["March 5", "March 19"]
  })
}

test "a miss can't be taken back once it's been made up" {
  play(() => {
    id = sell("ann", 1)
    wait(7 * 24h)
    florist = signed_in("admin")
    florist.send(marking(id, 0, :missed))
    florist.send(marking(id, 1))
    expect florist.send(Server.deliveries.unmark(id, week(0), :missed)) fails e
      and e.message.contains("has since been made up")
  })
}

test "a delivery keeps its date if its week is then closed, or the delivery day changes" {
  play(() => {
    (florist, id) = (signed_in("admin"), sell("ann", 2))
    florist.send(marking(id, 0))
    florist.send(Server.closures.close(weeks(0, 0), "The van broke down"))
    move_to(:saturday)
    slots = florist.send(Server.subscriptions.one(id)).slots
    expect slots.map(it => "{it.date} {it.status.name}")
      == ["2027-03-05 delivered", "2027-03-13 scheduled"]
  })
}

test "a delivery that's taken back from a closed week is owed in an open one" {
  play(() => {
    (florist, id) = (signed_in("admin"), sell("ann", 1))
    florist.send(marking(id, 0))
    florist.send(Server.closures.close(weeks(0, 0), ""))
    wait(12 * 24h)
    florist.send(Server.deliveries.unmark(id, week(0), :delivered, agreed: date("2027-03-19")))
    expect dates(florist, id) == ["March 19"]
  })
}

test "after a reschedule, Undo needs the florist to have agreed to the day that it now gives" {
  play(() => {
    (florist, id) = (signed_in("admin"), sell("ann", 2))
    florist.send(marking(id, 0))
    timing = Seen.of(florist.send(Server.subscriptions.one(id)).timing)
    florist.send(Server.amendments.reschedule(timing, :weekly, week(2)))
    asked = florist.send(Server.deliveries.plan_undo(id, week(0)))
    expect asked == date("2027-03-26")
    florist.send(Server.pauses.pause(id, weeks(3, 3)))
    for agreed in [asked, none] {
      expect florist.send(Server.deliveries.unmark(id, week(0), :delivered, agreed: agreed)) fails e
        and e.message
          == "That bouquet would now be owed on April 2. Click Undo again to confirm it."
    }

    expect dates(florist, id) == ["March 19"]
  })
}

test "a customer can't mark their own bouquet, or take a mark back" {
  play(() => {
    (ann, id) = (joined("ann"), sell("ann", 2))
    for call in [marking(id, 0, :missed), Server.deliveries.unmark(id, week(0), :delivered)] {
      expect ann.send(call) fails e and e.kind is :forbidden
    }
  })
}

// ## Through the page

test "Undo asks first just if the bouquet can't go back to its own week" with test_tabs {
  play(() => {
    (florist, id) = (signed_in("admin"), sell("ann", 4))
    wait(4 * 24h)
    tab = florist.open_tab("/week")
    tab.click("Mark delivered for ann")
    tab.click("Undo for ann")
    tab.click("Mark delivered for ann")
    florist.send(Server.closures.close(weeks(0, 0), ""))

    tab.click("Undo for ann")
    expect dates(florist, id) == ["March 12", "March 19", "March 26"]
    expect tab.has_text(
      css("dialog"),
      "This bouquet can't go back to Mar 5, so it would be owed on Friday, April 2, 2027. This can't be reversed.",
    )
    tab.click("Keep it delivered")
    expect dates(florist, id) == ["March 12", "March 19", "March 26"]
    expect florist.send(Server.subscriptions.one(id)).balance.delivered == 1

    tab.click("Undo for ann")
    tab.click("Undo the delivery")
    expect dates(florist, id) == ["March 12", "March 19", "March 26", "April 2"]
    expect florist.send(Server.subscriptions.one(id)).balance.delivered == 0
  })
}

test "Undo of a miss that was made up takes a renewed bouquet, in one click" with test_tabs {
  play(() => {
    (ann, florist, id) = (joined("ann"), signed_in("admin"), sell("ann", 1))
    wait(4 * 24h)
    florist.send(marking(id, 0, :missed))
    wait(7 * 24h)
    florist.send(marking(id, 1))
    florist.send(Server.sales.renew(seen(florist, id), 2, ""))
    expect dates(ann, id) == ["March 19", "March 26"]
    florist.open_tab("/week?of=2027-03-05").click("Undo for ann")
    expect tiles(ann.open_tab("/"))
      == ["Mar 5: Not confirmed yet", "Mar 12: Delivered", "Mar 19: Bouquet 3"]
  })
}
