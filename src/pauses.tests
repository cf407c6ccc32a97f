import calls { Edit }
import test_tabs { css }
import server/scenarios { anonymous, wait }
import ./account { joined, signed_in }
import ./calendar { date, weeks }
import ./closures
import ./main { play }
import ./sales { sell }
import ./shop
import ./state { Shop }
import ./subscriptions { dates, figures, tiles }

with scenarios

const too_late = "The cutoff for March 5 has passed, so only the shop can change that week."

test "a pause that overlaps a closure costs nothing, and holds when the shop reopens" {
  play(() => {
    (ann, florist, id) = (joined("ann"), signed_in("admin"), sell("ann", 3))
    florist.send(Server.closures.close(weeks(2, 3), ""))
    ann.send(Server.pauses.pause(id, weeks(1, 2)))
    expect dates(ann, id) == ["March 5", "April 2", "April 9"]
    florist.send(Server.closures.reopen(weeks(2, 3)))
    expect dates(ann, id) == ["March 5", "March 26", "April 2"]
    ann.send(Server.pauses.resume(id, weeks(1, 2)))
    expect dates(ann, id) == ["March 5", "March 12", "March 19"]
  })
}

test "after the cutoff, by the shop's clock, only a florist can pause or resume the week" {
  play(() => {
    (ann, florist, id) = (joined("ann"), signed_in("admin"), sell("ann", 2))
    _ = florist.send(Server.shop.update(Edit.of(Shop {}, Shop { time_zone: "America/New_York" })))
    (pausing, resuming) =
      (Server.pauses.pause(id, weeks(0, 1)), Server.pauses.resume(id, weeks(0, 1)))

    wait(37h + 58m)  // It's 5:58 PM on Tuesday in New York.
    ann.send(pausing)
    ann.send(resuming)
    wait(2m)
    expect ann.send(pausing) fails e and e.message == too_late
    expect dates(ann, id) == ["March 5", "March 12"]

    florist.send(pausing)
    expect ann.send(resuming) fails e and e.message == too_late
    expect dates(ann, id) == ["March 19", "March 26"]
    wait(4 * 24h)
    expect florist.send(resuming) fails e and e.message == "March 5 has already passed."
  })
}

test "nobody can move someone else's dates" {
  play(() => {
    (ann, bo, id) = (joined("ann"), joined("bo"), sell("ann", 2))
    ann.send(Server.pauses.pause(id, weeks(1, 1)))
    for call in [Server.pauses.pause(id, weeks(0, 0)), Server.pauses.resume(id, weeks(1, 1))] {
      expect bo.send(call) fails e and e.kind is :not_found
      expect anonymous().send(call) fails e and e.kind is :signed_out
    }

    expect dates(ann, id) == ["March 5", "March 19"]
  })
}

test "a trip may begin in a week whose cutoff has passed, unless that week has a bouquet" {
  play(() => {
    (ann, due, not_due) = (joined("ann"), sell("ann", 2), sell("ann", 2, from: 1))
    wait(2 * 24h)
    (from, through) = (date("2027-03-04"), date("2027-03-14"))
    expect ann.send(Server.pauses.plan_trip(due, from, through)) fails e and e.message == too_late
    expect ann.send(Server.pauses.plan_trip(not_due, from, through)) == TripPlan {
      span: weeks(1, 1),
      moved: [date("2027-03-12")],
      ends: date("2027-03-26"),
      too_late: [date("2027-03-05")],
    }

    signed_in("admin").send(Server.pauses.pause(due, weeks(0, 0)))
    expect ann.send(Server.pauses.plan_trip(due, from, through)).too_late.is_empty()
  })
}

test "a trip with impossible dates is refused in words" {
  play(() => {
    (ann, id) = (joined("ann"), sell("ann", 2))
    for (from, through, reason) in [
      ("2027-03-20", "2027-03-10", "can't be before the first"),
      ("2026-03-06", "2026-03-20", "has already passed"),
      ("0027-03-06", "2027-03-20", "has already passed"),
      ("2027-03-06", "2207-03-20", "Check the year"),
      ("2027-03-06", "9999-12-31", "Check the year"),
    ] {
      expect ann.send(Server.pauses.plan_trip(id, date(from), date(through))) fails e
        and e.message.contains(reason)
      expect ann.send(Server.pauses.add_trip(id, Trip {
        from: date(from),
        through: date(through),
      })) fails e and e.message.contains(reason)
    }
  })
}

// ## Through the page

test "a customer pauses a week, sees the end move, and resumes it" with test_tabs {
  play(() => {
    (ann, _) = (joined("ann"), sell("ann", 2))
    tab = ann.open_tab("/")
    expect tab.has_text(css(".cutoff"), "until Tuesday, Mar 2 at 6:00")
    tab.click("Pause Mar 5")
    expect tiles(tab) == ["Mar 5: Paused", "Mar 12: Bouquet 1", "Mar 19: Bouquet 2"]
    expect figures(tab) == ["2", "0", "2", "Mar 19, 2027"]
    expect tab.has_text(css(".cutoff"), "until Tuesday, Mar 9 at 6:00")
    tab.click("Resume Mar 5")
    expect tiles(tab) == ["Mar 5: Bouquet 1", "Mar 12: Bouquet 2"]
  })
}

test "a customer sees what a trip would do, pauses for it, and cancels it" with test_tabs {
  play(() => {
    (ann, _) = (joined("ann"), sell("ann", 4))
    signed_in("admin").send(Server.closures.close(weeks(2, 2), "Vacation"))
    tab = ann.open_tab("/")
    tab.click("Pause for a trip")
    tab.type("First day away", "2027-03-10")
    tab.type("Last day away", "2027-03-09")
    expect tab.is_visible("The last day away can't be before the first.")
    tab.type("Last day away", "2027-03-28")
    expect tab.is_visible(
      "This moves 2 bouquets (Mar 12 and Mar 26), so the last one will come on Apr 16, 2027."
    )
    tab.click("Pause these dates")
    expect figures(tab) == ["4", "0", "4", "Apr 16, 2027"]
    expect tab.texts(css(".time-off p")) == ["Mar 10, 2027 – Mar 28, 2027", "Mar 19, 2027"]
    expect tab.texts(css(".time-off small")) == ["Trip", "Shop closed: Vacation"]
    tab.click("Cancel the trip for Mar 10, 2027 – Mar 28, 2027")
    expect figures(tab) == ["4", "0", "4", "Apr 2, 2027"]
  })
}

test "a customer is told if it's too late for a trip's pause to cover its first week"
    with test_tabs {
  play(() => {
    (ann, florist, id) = (joined("ann"), signed_in("admin"), sell("ann", 2, :every_other_week))
    florist.send(Server.closures.close(weeks(0, 0), ""))
    wait(2 * 24h)
    tab = ann.open_tab("/")
    tab.click("Pause for a trip")
    tab.type("First day away", "2027-03-06")
    tab.type("Last day away", "2027-03-14")
    expect tab.is_visible("No bouquet is due in those dates now. A pause will keep it that way.")
    tab.type("First day away", "2027-03-04")
    expect tab.texts(css("dialog .alert")) == [
      "No bouquet is due in those dates now.",
      "Mar 5 is past its cutoff, so it isn't paused yet. It has no bouquet, and won't get one while this trip stands.",
    ]

    tab.click("Pause these dates")
    florist.send(Server.closures.reopen(weeks(0, 0)))
    expect dates(ann, id) == ["March 19", "April 2"]
  })
}

test "a pause whose year was mistyped doesn't pass for a short one" with test_tabs {
  play(() => {
    (ann, _) = (joined("ann"), sell("ann", 2))
    tab = ann.open_tab("/")
    tab.click("Pause for a trip")
    tab.type("First day away", "2027-03-03")
    tab.type("Last day away", "2028-03-14")
    tab.click("Pause these dates")
    expect tab.texts(css(".time-off p")) == ["Mar 3, 2027 – Mar 14, 2028"]
    expect tab.is_visible("Next bouquet on Friday, March 17, 2028")
    expect signed_in("admin").open_tab("/running-out").texts(css(".renewals small"))
      == ["2 of 2 left · ends Mar 24, 2028"]
  })
}

test "a pause that only reaches the shop after the cutoff is refused" with test_tabs {
  play(() => {
    (ann, id) = (joined("ann"), sell("ann", 2))
    wait(32h + 59m)
    tab = ann.open_tab("/")
    wait(50s)
    tab.set_network(:offline)
    tab.click("Pause Mar 5")
    wait(11s)
    tab.set_network(:ok)
    wait(15s)
    expect tab.is_visible(too_late) and dates(ann, id) == ["March 5", "March 12"]
    expect tab.is_visible("Past the cutoff") and not tab.is_visible("Pause Mar 5")
  })
}

test "a customer who comes home early cancels the rest of their pause" with test_tabs {
  play(() => {
    (ann, id) = (joined("ann"), sell("ann", 1))
    ann.send(Server.pauses.pause(id, weeks(0, 2)))
    wait(2 * 24h)
    tab = ann.open_tab("/")
    tab.click("Cancel the pause for Mar 12, 2027 – Mar 19, 2027")
    expect tiles(tab) == ["Mar 5: Paused", "Mar 12: Bouquet 1"]
  })
}
