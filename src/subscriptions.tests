import test_tabs { open_tab }
import server/scenarios { anonymous, wait }
import ./closures
import ./helpers { figures, join_by_form, joined, marking, sell, signed_in, tiles, weeks }
import ./main { play }

with scenarios

test "a customer sees their dates, and sees them move when the shop closes" with test_tabs {
  play(() => {
    ann = joined("ann")
    _ = sell("ann", 3, :every_other_week)
    tab = ann.open_tab("/")
    expect tiles(tab) == ["Mar 5: Bouquet 1", "Mar 19: Bouquet 2", "Apr 2: Bouquet 3"]
    expect figures(tab) == ["3", "0", "3", "Apr 2, 2027"]

    signed_in("admin").send(Server.closures.close(weeks(0, 1), "Vacation"))
    signed_in("admin").send(Server.closures.close(weeks(8, 8), "After her run"))
    wait(5s)
    expect tiles(tab)
      == ["Mar 5: Shop closed", "Mar 19: Bouquet 1", "Apr 2: Bouquet 2", "Apr 16: Bouquet 3"]
    expect figures(tab) == ["3", "0", "3", "Apr 16, 2027"]
    expect tab.is_visible("Next bouquet on Friday, March 19, 2027")
  })
}

test "someone who has only just joined has no bouquets yet" with test_tabs {
  play(() => {
    tab = open_tab("/")
    join_by_form(tab, "ann")
    expect tab.is_visible("No bouquets yet")
    expect anonymous().send(Server.subscriptions.mine()) fails e and e.kind is :signed_out
  })
}

test "a run hasn't ended until its last bouquet is marked, and old weeks are folded away"
    with test_tabs {
  play(() => {
    (_, id) = (joined("ann"), sell("ann", 9))
    wait(63 * 24h)
    florist = signed_in("admin")
    for number in 0..8 { florist.send(marking(id, number)) }
    tab = signed_in("ann").open_tab("/")
    expect tab.is_visible("The shop has yet to confirm 1 bouquet") and not tab.is_visible("Mark it")
    expect tiles(tab).size == 7 and tiles(tab)[6] == "Apr 30: Not confirmed yet"
    tab.click("Show 2 earlier weeks")
    expect tiles(tab).size == 9

    office = florist.open_tab("/subscriptions/{id}")
    office.click("Mark it")
    office.click("Mark delivered for ann")
    wait(5s)
    expect tab.is_visible("This run has ended") and figures(tab) == ["9", "9", "0", "Apr 30, 2027"]
  })
}
