import test_tabs { css }
import server/scenarios { TestClient, wait }
import ./account { joined, signed_in }
import ./calendar { date, weeks }
import ./closures
import ./deliveries { marking }
import ./main { play }
import ./pauses
import ./sales { sell }
import ./subscriptions { figures, tiles }

with scenarios

// Week:  0  1  2  3  4  5  6
// Ann    x  x  -  x  x
// Bo     x     -     x     x
// Cy     p  x  -  x            The shop is closed in week 2, and Cy has paused week 0.
pub fn busy_shop() -> TestClient {
  florist = signed_in("admin")
  (_, _, cy) = (sell("bo", 3, :every_other_week), sell("ann", 4), sell("cy", 2))
  florist.send(Server.pauses.pause(cy, weeks(0, 0)))
  florist.send(Server.closures.close(weeks(2, 2), "Vacation"))
  florist
}

test "each week's count includes what's delivered, and what's left unmarked is remembered" {
  play(() => {
    florist = busy_shop()
    florist.send(marking(florist.send(Server.board.week_of(none)).stops[0].id, 0))
    expect florist.send(Server.board.outlook()).coming[..8].map(it => it.count)
      == [2, 2, 0, 2, 2, 0, 1, 0]
    expect florist.send(Server.board.outlook()).unmarked.is_empty()

    wait(12 * 24h)
    expect florist.send(Server.board.week_of(none)).date == date("2027-03-19")
    expect florist.send(Server.board.outlook()).unmarked
        .map(it => "{it.date}: {it.count - it.delivered}")
      == ["2027-03-05: 1", "2027-03-12: 2"]
  })
}

test "a customer can't see the week's list or the counts" {
  play(() => {
    ann = joined("ann")
    expect ann.send(Server.board.week_of(none)) fails e and e.kind is :forbidden
    expect ann.send(Server.board.outlook()) fails e and e.kind is :forbidden
  })
}

// ## Through the page

test "the florist sees the count, the list and the weeks ahead" with test_tabs {
  play(() => {
    tab = busy_shop().open_tab("/")
    expect tab.address() == "/week" and tab.texts(css(".count")) == ["2 bouquets"]
    expect tab.texts(css(".stops .name")) == ["ann", "bo"]
      and tab.texts(css(".skipped li")) == ["cy"]
    expect tab.texts(css(".amount"))[..8] == ["2", "2", "Closed", "2", "2", "0", "1", "0"]
    expect tab.attribute(css("li:nth-child(2) .bar"), "style")?.contains(" 102px") == true
    expect tab.attribute(css("li:nth-child(7) .bar"), "style")?.contains(" 52px") == true

    tab.click("Mar 26: 2 bouquets")
    expect tab.is_visible("In 3 weeks") and not tab.is_visible("Mark delivered for ann")
    expect tab.texts(css(".stops .name")) == ["ann", "cy"]
    expect tab.texts(css(".stops .badge")) == ["3 of 4", "Last of 2"]
    tab.click("The week before")
    expect tab.texts(css(".count")) == ["0 bouquets"] and tab.is_visible("Shop closed: Vacation")
  })
}

test "the florist ticks off bouquets, and the customer sees theirs bloom" with test_tabs {
  play(() => {
    ann = joined("ann")
    tab = busy_shop().open_tab("/week")
    tab.click("Mark delivered for ann")
    expect figures(tab) == ["1", "1"] and tab.texts(css(".count")) == ["2 bouquets"]
    tab.click("Missed for bo")
    expect figures(tab) == ["1", "0"] and tab.texts(css(".count")) == ["1 bouquet"]
    tab.click("Undo for bo")
    expect figures(tab) == ["1", "1"]

    hers = ann.open_tab("/")
    expect figures(hers) == ["4", "1", "3", "Apr 2, 2027"]
    expect tiles(hers)[..2] == ["Mar 5: Delivered", "Mar 12: Bouquet 2"]
    expect hers.count(css(".bloom")) == 1 and hers.count(css(".bud")) == 3
  })
}

test "the florist is reminded of a week that wasn't marked, and marks it all" with test_tabs {
  play(() => {
    florist = busy_shop()
    florist.send(marking(sell("di", 1), 0))
    wait(7 * 24h)
    tab = florist.open_tab("/week")
    tab.click("2 from Mar 5")
    tab.click("Mark all delivered")
    tab.click("Mark them")
    expect tab.is_visible("Last week") and figures(tab) == ["3", "0"]
    tab.click("To make")
    expect tab.count(css(".unmarked")) == 0 and figures(tab) == ["0", "2"]
  })
}

test "a new shop has nothing to make, and is asked to set itself up" with test_tabs {
  play(() => {
    tab = signed_in("admin").open_tab("/week")
    expect tab.is_visible("No bouquets go out in this week.")
    tab.click("choosing your delivery day, cutoff and time zone")
    tab.click("Save settings")
    tab.click("To make")
    expect not tab.is_visible("choosing your delivery day, cutoff and time zone")
  })
}
