import test_tabs { css }
import server/scenarios { TestClient, checkpoint, wait }
import ./board
import ./helpers {
  busy_shop, date, dates, enter, fridays, in_march, joined, lists, mailed, offices, offices_on,
  sell, set_rounds, signed_in, tuesdays, two_rounds, weeks,
}
import ./main { play }
import ./state { Round }
import ./subscriptions

with scenarios

fn listed(client: TestClient) -> List<Text> {
  client.send(Server.closures.upcoming())
    .map(it => "{it.weeks.from} to {it.weeks.through}: {it.reason}")
}

test "a florist closes some weeks, and reopens one in the middle" {
  play(() => {
    florist = signed_in("admin")
    florist.send(Server.closures.close(weeks(1, 3), "Vacation"))
    florist.send(Server.closures.close(weeks(4, 4), "Painting"))
    florist.send(Server.closures.reopen(weeks(2, 2)))
    expect listed(joined("ann")) == [
      "2027-03-12 to 2027-03-12: Vacation",
      "2027-03-26 to 2027-03-26: Vacation",
      "2027-04-02 to 2027-04-02: Painting",
    ]
  })
}

test "a week can't be closed or reopened once its day has passed, or years ahead" {
  play(() => {
    florist = signed_in("admin")
    florist.send(Server.closures.close(weeks(0, 2), "Vacation"))
    wait(5 * 24h)
    expect listed(florist) == ["2027-03-12 to 2027-03-19: Vacation"]
    for call in [Server.closures.close(weeks(0, 0), ""), Server.closures.reopen(weeks(0, 0))] {
      expect florist.send(call) fails e and e.message == "March 5 has already passed."
    }

    florist.send(Server.closures.reopen(weeks(0, 1)))
    florist.send(Server.closures.close(weeks(-1, 1), "Painting"))
    expect listed(florist)
      == ["2027-03-12 to 2027-03-12: Painting", "2027-03-19 to 2027-03-19: Vacation"]
    for (day, reason) in [("2027-02-26", none), ("2027-03-05", some("Vacation"))] {
      expect florist.send(Server.board.week_of(date(day))).rounds[0].closure == reason
    }

    expect florist.send(Server.closures.close(weeks(1, 300), "")) fails e
      and e.message == "That's more than 5 years away. Check the year."
  })
}

test "a customer can't close or reopen the shop" {
  play(() => {
    ann = joined("ann")
    for call in [Server.closures.close(weeks(1, 1), ""), Server.closures.reopen(weeks(1, 1))] {
      expect ann.send(call) fails e and e.kind is :forbidden
    }
  })
}

test "the florist sees what a closure would move, closes, and reopens" with test_tabs {
  play(() => {
    tab = busy_shop().open_tab("/closures")
    tab.click("Close the week of Mar 26")
    tab.type("No deliveries on", "Mar 26 – Apr 2 (2 weeks)")
    tab.type("Reason, which customers see", "Painting")
    expect tab.is_visible("4 bouquets will move to a later week.")
    tab.click("Close the shop")
    expect tab.texts(css(".planned p")) == ["Mar 19, 2027", "Mar 26, 2027 – Apr 2, 2027"]
    expect tab.texts(css(".week small"))[1..7]
      == ["2 due", "Closed", "Closed", "Closed", "2 due", "2 due"]

    tab.click("Reopen Mar 26, 2027 – Apr 2, 2027")
    tab.click("Reopen the shop")
    tab.click("Reopen the week of Mar 19")
    tab.click("Reopen the shop")
    expect tab.is_visible("The shop is open every week.")
    expect tab.texts(css(".week small"))[1..6] == ["2 due", "3 due", "1 due", "1 due", "Open"]
  })
}

test "closing this week wouldn't move a bouquet that's already delivered" with test_tabs {
  play(() => {
    tab = busy_shop().open_tab("/week")
    tab.click("Mark delivered for ann")
    tab.click("Closures")
    tab.click("Close the week of Mar 5")
    expect tab.is_visible("1 bouquet will move to a later week.")
  })
}

// ## Several rounds

test "closing one round leaves the others alone, and so does closing one that has passed" {
  play(() => {
    ((hers, his, cys), florist) = (two_rounds(), signed_in("admin"))
    florist.send(Server.closures.close(weeks(3, 3), "Good Friday", rounds: [fridays]))
    expect dates(florist, hers) == ["March 5", "March 12", "March 19", "April 2"]
    expect dates(florist, his) == ["March 2", "March 9", "March 16", "March 23"]
    expect florist.send(Server.board.outlook()).coming[3]
      is board.WeekCount { count: 1, is_closed: false, .. }
    expect florist.send(Server.subscriptions.one(his)).closures.is_empty()

    wait(2 * 24h)
    expect florist.send(Server.closures.close(weeks(0, 0), "", rounds: [tuesdays])) fails e
      and e.message == "March 2 has already passed."
    florist.send(Server.closures.close(weeks(0, 0), ""))
    expect florist.send(Server.board.outlook()).unmarked.map(it => it.date) == [date("2027-03-02")]
    expect lists(florist) == ["2027-03-02: bo", "2027-03-05: "]
    expect dates(florist, cys) == ["March 12", "March 19", "April 2", "April 9"]
  })
}

test "a closure or a reopening needs a round that the shop has, and that's still ahead" {
  play(() => {
    (_, florist) = (two_rounds(), signed_in("admin"))
    florist.send(Server.closures.close(weeks(0, 0), "", rounds: [tuesdays]))
    wait(2 * 24h)
    expect florist.send(Server.closures.reopen(weeks(0, 0))) fails e
      and e.message == "March 2 has already passed."
    expect florist.send(Server.closures.close(weeks(1, 1), "", rounds: [])) fails e
      and e.message == "Choose at least one round."
    expect florist.send(Server.closures.close(weeks(1, 1), "", rounds: [2])) fails e
      and e.message == "There's no such round."
  })
}

test "a round that's added later is closed just in the weeks that were closed for every round" {
  play(() => {
    (_, florist) = (two_rounds(), signed_in("admin"))
    florist.send(Server.closures.close(weeks(0, 0), "", rounds: [fridays, tuesdays]))
    florist.send(Server.closures.close(weeks(1, 3), ""))
    florist.send(Server.closures.reopen(weeks(2, 3), rounds: [tuesdays]))
    florist.send(Server.closures.reopen(weeks(3, 3), rounds: [fridays]))
    set_rounds([Round {}, offices, offices_on(:thursday)])
    expect dates(florist, sell("di", 2, round: 2)) == ["March 4", "March 25"]
    expect florist.send(Server.board.outlook()).coming[..4].map(it => it.is_closed)
      == [false, true, false, false]
  })
}

test "a round that had passed when its week was closed can be moved into that week" {
  play(() => {
    ((hers, his, _), florist) = (two_rounds(), signed_in("admin"))
    enter(florist, his, in_march(1, 2))
    wait(2 * 24h)
    since = checkpoint()
    florist.send(Server.closures.close(weeks(0, 2), ""))
    expect dates(florist, his) == ["March 23", "March 30", "April 6", "April 13"]
    set_rounds([Round {}, offices_on(:thursday)])
    expect dates(florist, his) == ["March 4", "March 25", "April 1", "April 8"]
    expect dates(florist, hers) == ["March 26", "April 2", "April 9", "April 16"]
    expect mailed(since) == ["bo"]
  })
}

test "the florist chooses which rounds to close and to reopen" with test_tabs {
  play(() => {
    _ = two_rounds()
    tab = signed_in("admin").open_tab("/closures")
    tab.click("Close the week of Mar 23 – Mar 26")
    expect tab.is_visible("3 bouquets will move to a later week.")
    tab.click("Just some")
    tab.click("Fridays")
    tab.type("Reason, which customers see", "Good Friday")
    expect tab.is_visible("2 bouquets will move to a later week.")
    tab.click("Close the shop")
    tab.click("Close the week of Mar 9 – Mar 12")
    tab.click("Close the shop")
    expect tab.texts(css(".planned p")) == ["Mar 9, 2027 – Mar 12, 2027", "Mar 26, 2027"]
    expect tab.texts(css(".week small"))[..4] == ["3 due", "Closed", "3 due", "1 due"]
    expect signed_in("bo").open_tab("/").texts(css(".time-off p")) == ["Mar 9, 2027"]

    tab.click("Reopen the week of Mar 9 – Mar 12")
    tab.click("Just some")
    tab.click("Tuesdays")
    tab.click("Reopen the shop")
    expect tab.texts(css(".planned p")) == ["Mar 12, 2027", "Mar 26, 2027"]
    expect tab.has_text(css(".planned li:last-child"), "Fridays only")
    tab.click("Reopen Mar 26, 2027")
    expect tab.is_visible("Reopen for Mar 23, 2027 – Mar 26, 2027?")
    expect tab.is_checked("Fridays") and not tab.is_checked("Tuesdays")
    tab.click("Reopen the shop")
    expect tab.texts(css(".week small"))[..4] == ["3 due", "1 due", "3 due", "3 due"]
  })
}

test "with several rounds, the calendar and its dialogs give a week's first and last days"
    with test_tabs {
  is_offered = each(true, false)
  play(() => {
    set_rounds([Round {}, offices_on(:tuesday, is_offered: is_offered)])
    tab = signed_in("admin").open_tab("/closures")
    expect tab.texts(css(".month:first-child .week strong"))[3..]
      == ["Mar 23 – Mar 26", "Mar 30 – Apr 2"]
    tab.click("Close the week of Mar 30 – Apr 2")
    expect tab.texts(css("dialog option"))[..2]
      == ["Mar 30 – Apr 2 only", "Mar 30 – Apr 9 (2 weeks)"]
    tab.click("Close the shop")
    expect tab.texts(css(".week.closed strong")) == ["Mar 30 – Apr 2"]
    tab.click("Reopen the week of Mar 30 – Apr 2")
    expect tab.is_visible("Reopen for Mar 30 – Apr 2?")
  })
}

test "with one round, the calendar and its dialogs name a week by that round's day" with test_tabs {
  play(() => {
    tab = signed_in("admin").open_tab("/closures")
    expect tab.texts(css(".month:nth-child(2) .week strong")) == ["2", "9", "16", "23", "30"]
    tab.click("Close the week of Apr 2")
    expect tab.texts(css("dialog option"))[..2] == ["Apr 2 only", "Apr 2 – Apr 9 (2 weeks)"]
    tab.click("Close the shop")
    tab.click("Reopen Apr 2, 2027")
    expect tab.is_visible("Reopen for Apr 2, 2027?")
  })
}
