import test_tabs { css }
import server/scenarios { wait }
import ./closures
import ./helpers { dates, joined, marking, seen, sell, signed_in, week, weeks }
import ./main { play }
import ./pauses
import ./sales
import ./subscriptions

with scenarios

test "a customer changes their address, but can't undo a change they haven't seen" with test_tabs {
  play(() => {
    (ann, id) = (joined("ann"), sell("ann", 2))
    tab = ann.open_tab("/subscriptions/{id}")
    expect not tab.is_visible("Manage") and not tab.is_visible("Renew")
    tab.click("Edit delivery details")
    tab.type("Delivery address", "9 Oak Ave")
    tab.type("Notes", "No lilies")
    tab.click("Save")
    expect signed_in("admin").open_tab("/week").texts(css(".stops small"))
      == ["9 Oak Ave", "No lilies"]

    stale = Edit.of(Delivery { address: "1 ann Street" }, Delivery { address: "2 Ash Rd" })
    expect ann.send(Server.amendments.set_delivery(id, stale)) fails e
      and e.code == "changed_elsewhere"
    expect joined("bo").send(Server.amendments.set_delivery(id, stale)) fails e
      and e.kind is :not_found
  })
}

test "correcting an email address moves the subscription to the right person" with test_tabs {
  play(() => {
    (ann, anne, id) = (joined("ann"), joined("anne"), sell("ann", 2))
    tab = signed_in("admin").open_tab("/subscriptions/{id}")
    tab.click("Manage")
    tab.click("Change name or email")
    tab.type("Email", "anne@example.com")
    tab.click("Save")
    expect dates(anne, id) == ["March 5", "March 12"]
    expect ann.send(Server.subscriptions.one(id)) fails e and e.kind is :not_found
  })
}

test "a new rhythm keeps the bouquets and the pauses" with test_tabs {
  play(() => {
    (florist, id) = (signed_in("admin"), sell("ann", 4))
    florist.send(marking(id, 0))
    florist.send(Server.pauses.pause(id, weeks(3, 3)))
    tab = florist.open_tab("/subscriptions/{id}")
    tab.click("Manage")
    tab.click("Reschedule")
    tab.type("How often", "Every other week")
    tab.click("Save")
    expect dates(florist, id) == ["March 12", "April 9", "April 23"]
  })
}

test "a florist can squeeze a late renewal into this week" {
  play(() => {
    (florist, id) = (signed_in("admin"), sell("ann", 1))
    florist.send(marking(id, 0))
    wait(9 * 24h)
    florist.send(Server.sales.renew(seen(florist, id), 1, ""))
    expect dates(florist, id) == ["March 19"]
    timing = Seen.of(florist.send(Server.subscriptions.one(id)).timing)
    florist.send(Server.amendments.reschedule(timing, :weekly, week(1)))
    expect dates(florist, id) == ["March 12"]
  })
}

test "a run isn't rescheduled into the past, or while it has a bouquet to mark" {
  play(() => {
    (florist, id) = (signed_in("admin"), sell("ann", 2))
    wait(7 * 24h)
    timing = Seen.of(florist.send(Server.subscriptions.one(id)).timing)
    expect florist.send(Server.amendments.reschedule(timing, :weekly, week(0))) fails e
      and e.message == "March 5 has already passed."
    expect florist.send(Server.amendments.reschedule(timing, :weekly, week(3))) fails e
      and e.message == "First mark the bouquet for March 5 as delivered or missed."
  })
}

test "a closed week has no bouquet to mark, so it doesn't hold up a new rhythm" {
  play(() => {
    (florist, id) = (signed_in("admin"), sell("ann", 2))
    florist.send(Server.closures.close(weeks(0, 0), ""))
    wait(7 * 24h)
    timing = Seen.of(florist.send(Server.subscriptions.one(id)).timing)
    florist.send(Server.amendments.reschedule(timing, :every_other_week, week(1)))
    expect dates(florist, id) == ["March 12", "March 26"]
  })
}

test "a run isn't rescheduled or deleted from a screen that's out of date" {
  play(() => {
    (florist, id) = (signed_in("admin"), sell("ann", 2))
    stale = florist.send(Server.subscriptions.one(id))
    florist.send(Server.closures.close(weeks(0, 0), ""))
    florist.send(Server.sales.renew(seen(florist, id), 1, ""))
    for call in [
      Server.amendments.reschedule(Seen.of(stale.timing), :weekly, week(4)),
      Server.amendments.delete(Seen.of(stale.balance)),
    ] {
      expect florist.send(call) fails e and e.code == "changed_elsewhere"
    }

    expect dates(florist, id) == ["March 12", "March 19", "March 26"]
  })
}

test "a mistake can be deleted, unless it has had a delivery" with test_tabs {
  play(() => {
    (florist, mistake, real) = (signed_in("admin"), sell("ann", 2), sell("bo", 2))
    florist.send(marking(real, 0))
    expect florist.send(Server.amendments.delete(seen(florist, real))) fails e
      and e.message.contains("can't be deleted")
    tab = florist.open_tab("/subscriptions/{mistake}")
    tab.click("Manage")
    tab.click("Delete")
    tab.click("Delete it")
    expect tab.texts(css(".row-link")) == ["bo"]
  })
}

test "a customer can't hand over, reschedule or delete their subscription" {
  play(() => {
    (ann, id) = (joined("ann"), sell("ann", 2))
    hers = ann.send(Server.subscriptions.one(id))
    handing_over =
      Server.amendments.set_customer(id, Edit.of(hers.customer, Customer { name: "Bo" }))
    expect ann.send(handing_over) fails e and e.kind is :forbidden
    for call in [
      Server.amendments.reschedule(Seen.of(hers.timing), :weekly, week(4)),
      Server.amendments.delete(Seen.of(hers.balance)),
    ] {
      expect ann.send(call) fails e and e.kind is :forbidden
    }
  })
}
