import test_tabs { BrowserTab, css }
import server/scenarios { wait }
import ./deliveries
import ./helpers {
  busy_shop, date, figures, fridays, joined, lists, marking, offices, offices_on, sell, set_rounds,
  signed_in, tiles, tuesdays, two_rounds, week, weeks,
}
import ./main { play }
import ./pauses
import ./state { Round }

with scenarios

test "each week's count includes what's delivered, and what's left unmarked is remembered" {
  play(() => {
    florist = busy_shop()
    florist.send(marking(florist.send(Server.board.week_of(none)).rounds[0].stops[0].id, 0))
    expect florist.send(Server.board.outlook()).coming[..8].map(it => it.count)
      == [2, 2, 0, 2, 2, 0, 1, 0]
    expect florist.send(Server.board.outlook()).unmarked.is_empty()

    wait(12 * 24h)
    expect florist.send(Server.board.week_of(none)).date == date("2027-03-19")
    expect florist.send(Server.board.outlook()).unmarked
        .map(it => "{it.date}: {it.count - it.delivered}")
      == ["2027-03-05: 1", "2027-03-12: 2"]
  })
}

test "a customer can't see the week's list or the counts" {
  play(() => {
    ann = joined("ann")
    expect ann.send(Server.board.week_of(none)) fails e and e.kind is :forbidden
    expect ann.send(Server.board.outlook()) fails e and e.kind is :forbidden
  })
}

// ## Through the page

test "the florist sees the count, the list and the weeks ahead" with test_tabs {
  play(() => {
    tab = busy_shop().open_tab("/")
    expect tab.address() == "/week" and tab.texts(css(".count")) == ["2 bouquets"]
    expect tab.texts(css(".stops .name")) == ["ann", "bo"]
      and tab.texts(css(".skipped li")) == ["cy"]
    expect tab.texts(css(".amount"))[..8] == ["2", "2", "Closed", "2", "2", "0", "1", "0"]
    expect tab.attribute(css("li:nth-child(2) .bar"), "style")?.contains(" 102px") == true
    expect tab.attribute(css("li:nth-child(7) .bar"), "style")?.contains(" 52px") == true

    tab.click("Mar 26: 2 bouquets")
    expect tab.is_visible("In 3 weeks") and not tab.is_visible("Mark delivered for ann")
    expect tab.texts(css(".stops .name")) == ["ann", "cy"]
    expect tab.texts(css(".stops .badge")) == ["3 of 4", "Last of 2"]
    tab.click("The week before")
    expect tab.texts(css(".count")) == ["0 bouquets"] and tab.is_visible("Shop closed: Vacation")
  })
}

test "the florist ticks off bouquets, and the customer sees theirs bloom" with test_tabs {
  play(() => {
    ann = joined("ann")
    tab = busy_shop().open_tab("/week")
    tab.click("Mark delivered for ann")
    expect figures(tab) == ["1", "1"] and tab.texts(css(".count")) == ["2 bouquets"]
    tab.click("Missed for bo")
    expect figures(tab) == ["1", "0"] and tab.texts(css(".count")) == ["1 bouquet"]
    tab.click("Undo for bo")
    expect figures(tab) == ["1", "1"]

    hers = ann.open_tab("/")
    expect figures(hers) == ["4", "1", "3", "Apr 2, 2027"]
    expect tiles(hers)[..2] == ["Mar 5: Delivered", "Mar 12: Bouquet 2"]
    expect hers.count(css(".bloom")) == 1 and hers.count(css(".bud")) == 3
  })
}

test "the florist is reminded of a week that wasn't marked, and marks it all" with test_tabs {
  play(() => {
    florist = busy_shop()
    florist.send(marking(sell("di", 1), 0))
    wait(7 * 24h)
    tab = florist.open_tab("/week")
    tab.click("2 from Mar 5")
    tab.click("Mark all delivered")
    tab.click("Mark them")
    expect tab.is_visible("Last week") and figures(tab) == ["3", "0"]
    tab.click("To make")
    expect tab.count(css(".unmarked")) == 0 and figures(tab) == ["0", "2"]
  })
}

test "a new shop has nothing to make, and is asked to set itself up" with test_tabs {
  play(() => {
    tab = signed_in("admin").open_tab("/week")
    expect tab.is_visible("No bouquets go out in this week.")
    tab.click("choosing your delivery day, cutoff and time zone")
    tab.click("Save settings")
    tab.click("To make")
    expect not tab.is_visible("choosing your delivery day, cutoff and time zone")
  })
}

// ## Several rounds

fn days_later(days: Int, tab: BrowserTab) -> BrowserTab {
  tab.close()
  wait(days * 24h)
  signed_in("admin").open_tab("/")
}

test "the week shows each round, asks about it once it's over, and moves on after the last"
    with test_tabs {
  play(() => {
    (_, his, _) = two_rounds()
    var tab = signed_in("admin").open_tab("/")
    expect tab.texts(css(".count")) == ["3 bouquets"] and tab.count(css(".unmarked")) == 0
    expect tab.texts(css(".round h2"))
      == ["Tuesday, Mar 2 · 1 bouquet", "Friday, Mar 5 · 2 bouquets"]
    expect tab.has_text(css("#round-1"), "The cutoff has passed")
    expect tab.has_text(css("#round-0"), "until Tuesday, Mar 2 at 6:00")
    expect tab.texts(css(".stops .name")) == ["bo", "ann", "cy"]
    expect signed_in("bo").send(Server.pauses.pause(his, weeks(0, 0))) fails e
      and e.message.contains("The cutoff for March 2 has passed")

    tab = days_later(2, tab)
    expect tab.is_visible("This week") and tab.texts(css(".unmarked a")) == ["1 from Mar 2"]
    tab = days_later(2, tab)
    tab.click("Mark all delivered for Friday, Mar 5")
    tab.click("Mark them")
    expect figures(tab) == ["2", "1"] and tab.is_visible("Mark delivered for bo")
    tab = days_later(1, tab)
    expect tab.texts(css(".round h2"))
      == ["Tuesday, Mar 9 · 1 bouquet", "Friday, Mar 12 · 2 bouquets"]
    expect tab.texts(css(".amount"))[..4] == ["3", "3", "3", "0"]
    tab.click("1 from Mar 2")
    tab.click("Mark all delivered for Tuesday, Mar 2")
    tab.click("Mark them")
    expect figures(tab) == ["3", "0"] and tab.count(css(".unmarked")) == 0
  })
}

test "one round's list is printed alone" with test_tabs {
  play(() => {
    _ = two_rounds()
    tab = signed_in("admin").open_tab("/week")
    tab.click("Print Tuesday, Mar 2")
    wait(1s)
    tab.set_printing(true)
    expect tab.texts(css(".name")) == ["bo"] and not tab.is_visible("3 bouquets")

    // The next printout has every round again.
    for is_printing in [false, true] { tab.set_printing(is_printing) }
    expect tab.texts(css(".name")) == ["bo", "ann", "cy"] and tab.is_visible("3 bouquets")
  })
}

test "a round that isn't offered is only shown, and waited for, in weeks when it has somebody" {
  play(() => {
    (florist, _) = (signed_in("admin"), sell("ann", 3))
    set_rounds([Round {}, offices_on(:sunday, is_offered: false)])
    _ = sell("bo", 1, from: 1, round: 1)
    expect lists(florist) == ["2027-03-05: ann"]
    wait(each(5, 13) * 24h)
    expect lists(florist) == ["2027-03-12: ann", "2027-03-14: bo"]
    expect florist.send(Server.board.outlook()).coming[0].week == week(1)
  })
}

test "a miss keeps a round that isn't offered on the week's screen, but not in the forecast"
    with test_tabs {
  play(() => {
    _ = two_rounds()
    set_rounds([Round {}, offices_on(:tuesday, is_offered: false)])
    wait(24h)
    tab = signed_in("admin").open_tab("/week")
    expect tab.texts(css(".forecast small"))[..2] == ["Mar 2", "Mar 9"]
    tab.click("Missed for bo")
    expect tab.texts(css(".round h2"))
      == ["Tuesday, Mar 2 · 0 bouquets", "Friday, Mar 5 · 2 bouquets"]
    expect tab.texts(css("#round-1 .name")) == ["bo"]
    expect tab.texts(css("#round-1 .status")) == ["Missed, moved to the end"]
    expect tab.texts(css(".forecast small"))[..2] == ["Mar 5", "Mar 9"]
    expect tab.texts(css(".amount"))[..2] == ["2", "3"]
  })
}

test "a week in which no round is shown lasts until the last one's day" with test_tabs {
  play(() => {
    set_rounds([Round { is_offered: false }, Round { ..offices, is_offered: false }])
    wait(4 * 24h)
    tab = signed_in("admin").open_tab("/week")
    expect tab.is_visible("This week") and tab.is_visible("No bouquets go out in this week.")
  })
}

test "a bouquet is only marked on its own round's list" {
  play(() => {
    ((hers, his, _), florist) = (two_rounds(), signed_in("admin"))
    expect florist.send(Server.deliveries.mark([hers, his], week(0), fridays, :delivered)) fails e
      and e.message == "bo is now on the round of March 2, so nothing was marked."
    florist.send(marking(his, 0, round: tuesdays))
    expect florist.send(Server.board.outlook()).coming[0].rounds.map(it => it.delivered) == [1, 0]
  })
}
