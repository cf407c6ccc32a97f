// A shop with several rounds.
import test_tabs { css }
import server/scenarios { checkpoint, wait }
import ./calendar { Weekday }
import ./helpers {
  dates, figures, mailed, offices, offices_on, round_on, sell, set_rounds, signed_in, tuesdays,
  two_rounds,
}
import ./main { play }
import ./shop
import ./state { Round }

with scenarios

test "a round moves to a day that's free, and only its customers' dates change" {
  play(() => {
    ((hers, his, _), florist, since) = (two_rounds(), signed_in("admin"), checkpoint())
    expect set_rounds([Round {}, offices_on(:friday)]) fails e
      and e.message == "Two rounds can't go out on the same day."
    set_rounds([Round {}, offices_on(:wednesday)])
    set_rounds([Round {}, offices_on(:wednesday, is_offered: false)])
    expect dates(florist, his) == ["March 3", "March 10", "March 17", "March 24"]
    expect dates(florist, hers) == ["March 5", "March 12", "March 19", "March 26"]
    expect mailed(since) == ["bo"]
  })
}

test "each round keeps its own past, and is only held up by its own unmarked bouquets" {
  play(() => {
    ((hers, his, _), florist) = (two_rounds(), signed_in("admin"))
    wait(2 * 24h)  // It's Wednesday, March 3.
    expect set_rounds([Round {}, offices_on(:thursday)]) fails e
      and e.message.contains("make the bouquets for March 2 due again")
    set_rounds([round_on(:saturday), offices_on(:monday)])
    wait(7 * 24h)
    expect dates(florist, his) == ["March 2", "March 8", "March 15", "March 22"]
    expect dates(florist, hers) == ["March 6", "March 13", "March 20", "March 27"]
  })
}

test "a shop can have seven rounds, can't delete one, and can only sell those that it has" {
  play(() => {
    expect sell("ann", 1, round: tuesdays) fails e and e.message == "There's no such round."
    set_rounds(Weekday.all.map(day => offices_on(day)))
    expect dates(signed_in("admin"), sell("ann", 1, round: 6)) == ["March 7"]
    expect set_rounds([Round {}]) fails e and e.message.contains("can't be deleted")
  })
}

// ## Through the page

test "a florist adds a round, and stops offering it" with test_tabs {
  play(() => {
    florist = signed_in("admin")
    tab = florist.open_tab("/settings")
    expect not tab.is_visible("Offered to customers")
    for _ in 0..2 { tab.click("Add a round") }
    tab.click("Remove this round")
    tab.type(css(".round:last-of-type [name=delivery_day]"), "Friday")
    tab.click("Save settings")
    expect tab.is_visible("Two rounds can't go out on the same day.")
    tab.type(css(".round:last-of-type [name=delivery_day]"), "Tuesday")
    tab.type(css(".round:last-of-type [name=cutoff_day]"), "Saturday")
    tab.type(css(".round:last-of-type [name=cutoff_hour]"), "12")
    tab.click("Save settings")
    expect florist.send(Server.shop.settings()).rounds == [Round {}, offices]
    expect not tab.is_visible("Remove this round")

    tab.click(css(".round:last-of-type [type=checkbox]"))
    tab.click("Save settings")
    expect florist.send(Server.shop.settings()).rounds.map(it => it.is_offered) == [true, false]
  })
}

test "a shop's only round can be offered again" with test_tabs {
  play(() => {
    set_rounds([Round { is_offered: false }])
    florist = signed_in("admin")
    tab = florist.open_tab("/settings")
    tab.click("Offered to customers")
    tab.click("Save settings")
    expect florist.send(Server.shop.settings()).rounds == [Round {}]
  })
}

test "a sale chooses a round, even one that isn't offered, and the list shows it" with test_tabs {
  play(() => {
    tab = signed_in("admin").open_tab("/subscriptions/new")
    expect tab.count(css("[name=round]")) == 0
    _ = two_rounds()
    set_rounds([Round {}, offices_on(:tuesday, is_offered: false)])
    tab.reload()
    tab.type("Customer's name", "di")
    tab.type("Delivery address", "4 Elm St")
    expect figures(tab) == ["Mar 5, 2027", "May 21, 2027"]
    tab.type("Round", "Tuesdays (not offered)")
    expect figures(tab) == ["Mar 9, 2027", "May 25, 2027"]
    tab.type("Starting", "Tuesday, Mar 2")
    tab.click("Record payment")
    expect figures(tab) == ["12", "0", "12", "May 18, 2027"]

    tab.click("Manage")
    tab.click("Reschedule")
    tab.type("Starting", "Tuesday, Mar 16")
    tab.click("Save")
    expect figures(tab) == ["12", "0", "12", "Jun 1, 2027"]
    tab.click("Subscriptions")
    expect tab.texts(css("td:nth-child(3)")) == ["Fridays", "Tuesdays", "Fridays", "Tuesdays"]
  })
}
