import tasks
import test_tabs { css }
import server/scenarios { anonymous, checkpoint, wait }
import ./closures
import ./helpers {
  dates, figures, joined, mailed_code, marking, seen, sell, selling, signed_in, tiles, weeks,
}
import ./main { play }
import ./reset
import ./subscriptions

with scenarios

test "a sale goes to the account that has the address, whatever its capitals" {
  play(() => {
    (ann, bo) = (joined("ann"), joined("bo"))
    id = sell("ANN", 3, :every_other_week, from: 1)
    expect dates(ann, id) == ["March 12", "March 26", "April 9"]
    expect bo.send(Server.subscriptions.mine()).is_empty()
    expect bo.send(Server.subscriptions.one(id)) fails e and e.kind is :not_found
  })
}

test "a new customer is invited, and finds their bouquets waiting" {
  play(() => {
    since = checkpoint()
    ids: List<Text> = [sell("ann", 2), sell("ann", 5)]
    anonymous().send(Server.reset.set_password(mailed_code("ann", since), "a-password"))
    expect signed_in("ann").send(Server.subscriptions.mine()).map(it => it.id) == ids
  })
}

test "a run can't start in the past, and a customer can't record one" {
  play(() => {
    expect sell("ann", 3, from: -1) fails e and e.message == "February 26 has already passed."
    expect joined("ann").send(selling("ann", 12)) fails e and e.kind is :forbidden
  })
}

test "a renewal follows on from the run, or from the next open week if that has ended" {
  play(() => {
    (ended, going) = (sell("ann", 1, :every_other_week), sell("bo", 1, from: 5))
    signed_in("admin").send(marking(ended, 0))
    wait(21 * 24h)
    florist = signed_in("admin")
    for id in [ended, going] { florist.send(Server.sales.renew(seen(florist, id), 2, "")) }
    expect dates(florist, ended) == ["April 2", "April 16"]
    expect dates(florist, going) == ["April 9", "April 16", "April 23"]
  })
}

test "a renewal leaves a bouquet that a closure has moved where it is" {
  play(() => {
    (florist, id) = (signed_in("admin"), sell("ann", 1))
    florist.send(Server.closures.close(weeks(0, 0), ""))
    wait(9 * 24h)  // It's Wednesday, March 10, and this week's cutoff has passed.
    florist.send(Server.sales.renew(seen(florist, id), 1, ""))
    expect dates(florist, id) == ["March 12", "March 19"]
  })
}

test "three florists record the same payment at once, and it counts once" {
  play(() => {
    simulate(only: [], () => {
      (florist, id) = (signed_in("admin"), sell("ann", 1))
      renewing = Server.sales.renew(seen(florist, id), 2, "")
      replies = tasks.map_index(3, _ => florist.post_call(renewing))
      expect replies.count(reply => reply.status() == 200) == 1
      expect dates(florist, id).size == 3
    })
  })
}

test "a refund is accepted just if that many are left" (sold: Quantity, renewed: Quantity) {
  play(() => {
    (florist, id) = (signed_in("admin"), sell("ann", sold))
    florist.send(Server.sales.renew(seen(florist, id), renewed, ""))
    florist.send(marking(id, 0))
    left = sold + renewed - 1
    expect florist.send(Server.sales.refund(seen(florist, id), left + 1, "")) fails e
      and e.message == "Only {left} can be refunded, since that's all that's left."
    florist.send(Server.sales.refund(seen(florist, id), left, ""))
    expect dates(florist, id).is_empty()
  })
}

test "a customer can't renew or refund" {
  play(() => {
    (ann, id) = (joined("ann"), sell("ann", 2))
    for call in [
      Server.sales.renew(seen(ann, id), 1, ""),
      Server.sales.refund(seen(ann, id), 1, ""),
    ] {
      expect ann.send(call) fails e and e.kind is :forbidden
    }
  })
}

// ## Through the page

test "the florist previews a run and records it, once, even if the reply is lost" with test_tabs {
  play(() => {
    (ann, florist) = (joined("ann"), signed_in("admin"))
    florist.send(Server.closures.close(weeks(3, 3), ""))
    tab = florist.open_tab("/subscriptions/new")
    tab.type("Customer's name", "an")
    tab.click("ann (ann@example.com) No subscription")
    tab.type("Delivery address", "4 Elm St")
    tab.type("Bouquets paid for", "3")
    tab.type("How often", "Every other week")
    tab.type("Starting", "Friday, Mar 12")
    expect figures(tab) == ["Mar 12, 2027", "Apr 23, 2027"]

    tab.set_network(:lost_reply(1))
    tab.click("Record payment")
    wait(20s)
    expect figures(tab) == ["3", "0", "3", "Apr 23, 2027"]
    expect tab.texts(css(".payments p")) == ["Paid for 3 bouquets"]
    expect ann.send(Server.subscriptions.mine()).size == 1
  })
}

test "a sale needs some bouquets, but no email" with test_tabs {
  play(() => {
    tab = signed_in("admin").open_tab("/subscriptions/new")
    tab.type("Customer's name", "Mrs. Okafor")
    tab.type("Delivery address", "4 Elm St")
    tab.type("Bouquets paid for", "0")
    tab.click("Record payment")
    expect tab.is_visible("Choose from 1 to 104 bouquets.")
    tab.type("Bouquets paid for", "12")
    tab.click("Record payment")
    expect figures(tab) == ["12", "0", "12", "May 21, 2027"]
  })
}

test "a refund comes off the end, and can't include a delivered bouquet" with test_tabs {
  play(() => {
    (florist, id) = (signed_in("admin"), sell("ann", 4))
    florist.send(marking(id, 0))
    tab = florist.open_tab("/subscriptions/{id}")
    tab.click("Manage")
    tab.click("Refund or cancel")
    tab.type("Bouquets", "4")
    tab.click("Record refund")
    expect tab.is_visible("Only 3 can be refunded, since that's all that's left.")
    tab.type("Bouquets", "2")
    tab.click("Record refund")
    expect figures(tab) == ["2", "1", "1", "Mar 12, 2027"]
    expect tab.texts(css(".payments p")) == ["Paid for 4 bouquets", "Refunded 2 bouquets"]
  })
}

test "a refund can't take a bouquet whose day has passed, and its dialog counts those apart"
    with test_tabs {
  play(() => {
    (florist, id) = (signed_in("admin"), sell("ann", 4))
    wait(12 * 24h)
    (tab, before) =
      (florist.open_tab("/subscriptions/{id}"), florist.send(Server.subscriptions.one(id)))
    tab.click("Manage")
    tab.click("Refund or cancel")
    for too_many in ["3", "4", "5"] {
      tab.type("Bouquets", too_many)
      tab.click("Record refund")
      expect florist.send(Server.subscriptions.one(id)) == before
      expect tab.is_visible(
        "Only 2 can be refunded. First mark the bouquet for March 5 as delivered or missed."
      )
    }

    expect tab.has_text(css("dialog"), "They have 2 bouquets to come, and 2 still to be marked.")
    tab.type("Bouquets", "2")
    tab.click("Record refund")
    expect florist.open_tab("/week").texts(css(".unmarked a")) == ["1 from Mar 5", "1 from Mar 12"]

    florist.send(marking(id, 0))
    florist.send(marking(id, 1, :missed))
    expect dates(florist, id) == ["March 19"]
    wait(5s)
    tab.click("Manage")
    tab.click("Refund or cancel")
    expect tab.has_text(css("dialog"), "They have 1 bouquet to come. A refund")
    tab.click("Record refund")
    expect figures(tab) == ["1", "1", "0", "Mar 5, 2027"]
  })
}

test "a refund takes today's bouquet until midnight, and “To come” still counts it afterward"
    with test_tabs {
  play(() => {
    (florist, hers, his) = (signed_in("admin"), sell("ann", 2), sell("bo", 2))
    wait(4 * 24h + 14h + 58m)  // It's 11:58 PM on March 5.
    florist.send(Server.sales.refund(seen(florist, hers), 2, ""))
    expect dates(florist, hers).is_empty()
    wait(3m)
    expect florist.send(Server.sales.refund(seen(florist, his), 2, "")) fails e
      and e.message
        == "Only 1 can be refunded. First mark the bouquet for March 5 as delivered or missed."

    tab = florist.open_tab("/subscriptions/{his}")
    expect figures(tab) == ["2", "0", "2", "Mar 12, 2027"]
    tab.click("Renew")
    expect tab.has_text(css("dialog"), "They have 2 bouquets to come.")
  })
}

test "a miss stays on the customer's dates and the week's list once it's refunded" with test_tabs {
  play(() => {
    (ann, florist, hers, his) = (joined("ann"), signed_in("admin"), sell("ann", 1), sell("bo", 1))
    wait(4 * 24h)
    florist.send(marking(hers, 0, :missed))
    florist.send(Server.sales.refund(seen(florist, hers), 1, ""))
    page = ann.open_tab("/")
    expect figures(page) == ["0", "0", "0"] and tiles(page) == ["Mar 5: Missed, moved to the end"]

    florist.send(Server.sales.refund(seen(florist, his), 1, ""))
    tab = florist.open_tab("/week")
    expect tab.texts(css(".stops .name")) == ["ann"] and tab.texts(css(".count")) == ["0 bouquets"]
    expect tab.texts(css(".stops .status")) == ["Missed, moved to the end"]
    tab.click("Undo for ann")
    expect tab.screen().contains("has since been made up, moved or refunded, so it can't go back.")
  })
}

test "a renewed run is canceled by one refund, however long it is" with test_tabs {
  play(() => {
    (florist, id) = (signed_in("admin"), sell("ann", 2))
    florist.send(Server.sales.renew(seen(florist, id), 104, ""))
    tab = florist.open_tab("/subscriptions/{id}")
    tab.click("Manage")
    tab.click("Refund or cancel")
    tab.type("Bouquets", "106")
    tab.click("Record refund")
    expect figures(tab) == ["0", "0", "0"]
  })
}

test "after this week's cutoff, a new run is suggested for next week" with test_tabs {
  play(() => {
    wait(2 * 24h)
    expect figures(signed_in("admin").open_tab("/subscriptions/new"))[0] == "Mar 12, 2027"
  })
}
