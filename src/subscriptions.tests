import test_tabs { BrowserTab, css, open_tab }
import server/scenarios { TestClient, anonymous, wait }
import ./account { join_by_form, joined, signed_in }
import ./calendar { weeks }
import ./closures
import ./deadlines
import ./deliveries { marking }
import ./main { play }
import ./sales { sell }

with scenarios

// The days of the bouquets that haven't been delivered. Each reading also checks that none is lost.
pub fn dates(client: TestClient, id: Str) -> List<Text> {
  shown = client.send(Server.subscriptions.one(id))
  to_come = shown.slots.filter(slot => slot.status is :scheduled | :unmarked)
  delivered = shown.slots.count(slot => slot.status is :delivered)
  expect delivered + to_come.size == shown.payments.sum(payment => payment.bouquets)
  to_come.map(slot => deadlines.day_text(slot.date))
}

// Reads each tile as "Mar 5: Bouquet 1".
pub fn tiles(tab: BrowserTab) -> List<Text> {
  (days, captions) = (tab.texts(css(".slot h3")), tab.texts(css(".slot p")))
  List.filled_by(days.size, i => "{days[i]}: {captions[i]}")
}

pub fn figures(tab: BrowserTab) -> List<Text> { tab.texts(css(".figures dd")) }

test "a customer sees their dates, and sees them move when the shop closes" with test_tabs {
  play(() => {
    ann = joined("ann")
    _ = sell("ann", 3, :every_other_week)
    tab = ann.open_tab("/")
    expect tiles(tab) == ["Mar 5: Bouquet 1", "Mar 19: Bouquet 2", "Apr 2: Bouquet 3"]
    expect figures(tab) == ["3", "0", "3", "Apr 2, 2027"]

    signed_in("admin").send(Server.closures.close(weeks(0, 1), "Vacation"))
    signed_in("admin").send(Server.closures.close(weeks(8, 8), "After her run"))
    wait(5s)
    expect tiles(tab)
      == ["Mar 5: Shop closed", "Mar 19: Bouquet 1", "Apr 2: Bouquet 2", "Apr 16: Bouquet 3"]
    expect figures(tab) == ["3", "0", "3", "Apr 16, 2027"]
    expect tab.is_visible("Next bouquet on Friday, March 19, 2027")
  })
}

test "someone who has only just joined has no bouquets yet" with test_tabs {
  play(() => {
    tab = open_tab("/")
    join_by_form(tab, "ann")
    expect tab.is_visible("No bouquets yet")
    expect anonymous().send(Server.subscriptions.mine()) fails e and e.kind is :signed_out
  })
}

test "a run hasn't ended until its last bouquet is marked, and old weeks are folded away"
    with test_tabs {
  play(() => {
    (_, id) = (joined("ann"), sell("ann", 9))
    wait(63 * 24h)
    florist = signed_in("admin")
    for number in 0..8 { florist.send(marking(id, number)) }
    tab = signed_in("ann").open_tab("/")
    expect tab.is_visible("The shop has yet to confirm 1 bouquet") and not tab.is_visible("Mark it")
    expect tiles(tab).size == 7 and tiles(tab)[6] == "Apr 30: Not confirmed yet"
    tab.click("Show 2 earlier weeks")
    expect tiles(tab).size == 9

    office = florist.open_tab("/subscriptions/{id}")
    office.click("Mark it")
    office.click("Mark delivered for ann")
    wait(5s)
    expect tab.is_visible("This run has ended") and figures(tab) == ["9", "9", "0", "Apr 30, 2027"]
  })
}
