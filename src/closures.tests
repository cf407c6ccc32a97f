import test_tabs { css }
import server/scenarios { TestClient, wait }
import ./account { joined, signed_in }
import ./board { busy_shop }
import ./calendar { weeks }
import ./main { play }

with scenarios

fn listed(client: TestClient) -> List<Text> {
  client.send(Server.closures.upcoming())
    .map(it => "{it.weeks.from} to {it.weeks.through}: {it.reason}")
}

test "a florist closes some weeks, and reopens one in the middle" {
  play(() => {
    florist = signed_in("admin")
    florist.send(Server.closures.close(weeks(1, 3), "Vacation"))
    florist.send(Server.closures.close(weeks(4, 4), "Painting"))
    florist.send(Server.closures.reopen(weeks(2, 2)))
    expect listed(joined("ann")) == [
      "2027-03-12 to 2027-03-12: Vacation",
      "2027-03-26 to 2027-03-26: Vacation",
      "2027-04-02 to 2027-04-02: Painting",
    ]
  })
}

test "a week can't be closed or reopened once its day has passed, or years ahead" {
  play(() => {
    florist = signed_in("admin")
    florist.send(Server.closures.close(weeks(0, 2), "Vacation"))
    wait(5 * 24h)
    expect listed(florist) == ["2027-03-12 to 2027-03-19: Vacation"]
    for call in [Server.closures.close(weeks(0, 1), ""), Server.closures.reopen(weeks(0, 1))] {
      expect florist.send(call) fails e and e.message == "March 5 has already passed."
    }

    expect florist.send(Server.closures.close(weeks(1, 300), "")) fails e
      and e.message == "That's more than 5 years away. Check the year."
  })
}

test "a customer can't close or reopen the shop" {
  play(() => {
    ann = joined("ann")
    for call in [Server.closures.close(weeks(1, 1), ""), Server.closures.reopen(weeks(1, 1))] {
      expect ann.send(call) fails e and e.kind is :forbidden
    }
  })
}

test "the florist sees what a closure would move, closes, and reopens" with test_tabs {
  play(() => {
    tab = busy_shop().open_tab("/closures")
    tab.click("Close the week of Mar 26")
    tab.type("No deliveries on", "Mar 26 – Apr 2 (2 weeks)")
    tab.type("Reason, which customers see", "Painting")
    expect tab.is_visible("4 bouquets will move to a later week.")
    tab.click("Close the shop")
    expect tab.texts(css(".planned p")) == ["Mar 19, 2027", "Mar 26, 2027 – Apr 2, 2027"]
    expect tab.texts(css(".week small"))[1..7]
      == ["2 due", "Closed", "Closed", "Closed", "2 due", "2 due"]

    tab.click("Reopen Mar 26, 2027 – Apr 2, 2027")
    tab.click("Reopen the shop")
    tab.click("Reopen the week of Mar 19")
    tab.click("Reopen the shop")
    expect tab.is_visible("The shop is open every week.")
    expect tab.texts(css(".week small"))[1..6] == ["2 due", "3 due", "1 due", "1 due", "Open"]
  })
}

test "closing this week wouldn't move a bouquet that's already delivered" with test_tabs {
  play(() => {
    tab = busy_shop().open_tab("/week")
    tab.click("Mark delivered for ann")
    tab.click("Closures")
    tab.click("Close the week of Mar 5")
    expect tab.is_visible("1 bouquet will move to a later week.")
  })
}
