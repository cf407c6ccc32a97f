import test_tabs { css }
import server/scenarios { wait }
import ./calendar { Timetable, Weekday }
import ./deliveries
import ./helpers {
  dates, joined, marking, move_to, round_on, saving_settings, seen, sell, set_rounds, signed_in,
  tiles, week,
}
import ./main { play }
import ./sales

with scenarios

test "a florist sets up the shop" with test_tabs {
  play(() => {
    florist = signed_in("admin")
    expect not florist.send(Server.shop.is_set_up())
    tab = florist.open_tab("/settings")
    tab.type("Shop name", "Fern & Thistle")
    tab.type("Time zone", "new york")
    tab.press("enter")
    tab.type("Delivery day", "Thursday")
    tab.type("Cutoff day", "Monday")
    tab.type("Cutoff time", "12")
    tab.click("Save settings")

    expect tab.texts(css(".brand")) == ["Fern & Thistle"]
    saved = florist.send(Server.shop.settings())
    expect saved.time_zone == "America/New_York" and florist.send(Server.shop.is_set_up())
    expect saved.rounds[0].timetable
      == Timetable { delivery_day: :thursday, cutoff_day: :monday, cutoff_hour: 12 }
  })
}

test "a time zone that doesn't exist is refused" with test_tabs {
  play(() => {
    tab = signed_in("admin").open_tab("/settings")
    tab.type("Time zone", "Narnia")
    tab.click("Save settings")
    expect tab.is_visible("Choose a time zone from the list, such as America/Chicago.")
  })
}

test "a customer can't move the cutoff" with test_tabs {
  play(() => {
    ann = joined("ann")
    expect not ann.open_tab("/").is_visible("Settings")
    lax = saving_settings(ann, shop => { shop.rounds[0].timetable.cutoff_day = :friday })
    expect ann.send(lax) fails e and e.kind is :forbidden
  })
}

test "a renewal that just missed the cutoff gets that week if new settings reopen it" {
  play(() => {
    (florist, id) = (signed_in("admin"), sell("ann", 1))
    florist.send(marking(id, 0))
    wait(9 * 24h)  // It's Wednesday, March 10, and this week's cutoff has passed.
    florist.send(Server.sales.renew(seen(florist, id), 2, ""))
    set_rounds([round_on(:friday, cutoff_day: :monday)])
    expect dates(florist, id) == ["March 19", "March 26"]
    set_rounds([round_on(:friday, cutoff_day: :thursday)])
    expect dates(florist, id) == ["March 12", "March 19"]
  })
}

test "a miss is made up in a week that new settings have reopened" {
  play(() => {
    (florist, id) = (signed_in("admin"), sell("ann", 1))
    florist.send(marking(id, 0))
    wait(9 * 24h)
    florist.send(Server.deliveries.unmark(id, week(0), :delivered))
    set_rounds([round_on(:friday, cutoff_day: :thursday)])
    florist.send(marking(id, 0, :missed))
    expect dates(florist, id) == ["March 12"]
  })
}

test "a later delivery day reopens a week whose old day had passed" {
  play(() => {
    (florist, id) = (signed_in("admin"), sell("ann", 1))
    florist.send(marking(id, 0))
    wait(12 * 24h)  // It's Saturday, March 13.
    florist.send(Server.sales.renew(seen(florist, id), 1, ""))
    set_rounds([round_on(:sunday, cutoff_day: :saturday)])
    expect dates(florist, id) == ["March 14"]
  })
}

test "an earlier delivery day waits if it would put this week's bouquets in the past" {
  play(() => {
    (florist, id) = (signed_in("admin"), sell("ann", 2))
    on_tuesdays = round_on(:tuesday, cutoff_day: :monday)
    wait(2 * 24h)  // It's Wednesday, March 3.
    expect set_rounds([on_tuesdays]) fails e
      and e.message
        == "That would move the bouquets for March 5 to a day that has passed. Save it once they're marked delivered or missed."
    expect dates(florist, id) == ["March 5", "March 12"]

    wait(2 * 24h)
    florist.send(marking(id, 0))
    set_rounds([on_tuesdays])
    expect dates(florist, id) == ["March 9"]
  })
}

test "a later delivery day waits if it would make yesterday's bouquets due again" {
  play(() => {
    (florist, id) = (signed_in("admin"), sell("ann", 2))
    on_sundays = round_on(:sunday, cutoff_day: :saturday)
    wait(5 * 24h)  // It's Saturday, March 6.
    expect set_rounds([on_sundays]) fails e
      and e.message
        == "That would make the bouquets for March 5 due again. Save it once they're marked delivered or missed."
    expect dates(florist, id) == ["March 5", "March 12"]

    florist.send(marking(id, 0))
    set_rounds([on_sundays])
    expect dates(florist, id) == ["March 14"]
  })
}

test "a missed bouquet and an unmarked one keep their dates on every screen" with test_tabs {
  play(() => {
    (ann, bo, florist) = (joined("ann"), joined("bo"), signed_in("admin"))
    (hers, his) = (sell("ann", 4), sell("bo", 4))
    wait(4 * 24h)
    florist.send(marking(hers, 0, :missed))
    wait(3 * 24h)
    move_to(:saturday)
    expect tiles(ann.open_tab("/"))[0] == "Mar 5: Missed, moved to the end"
    expect tiles(bo.open_tab("/"))[0] == "Mar 5: Not confirmed yet"
    expect dates(ann, hers) == ["March 13", "March 20", "March 27", "April 3"]

    office = florist.open_tab("/subscriptions/{hers}")
    expect tiles(office)[0] == "Mar 5: Missed, moved to the end"
    office.click("To make")
    office.click("1 from Mar 5")
    expect office.is_visible("Friday, March 5, 2027")
    office.click("Mark delivered for bo")
    office.visit("/subscriptions/{his}")
    expect tiles(office)[0] == "Mar 5: Delivered"
  })
}

test "a missed bouquet keeps its date when its week gets a day that's still ahead" with test_tabs {
  play(() => {
    (florist, id) = (signed_in("admin"), sell("ann", 1))
    wait(5 * 24h)  // It's Saturday, March 6.
    florist.send(marking(id, 0, :missed))
    for day in [Weekday.sunday, :saturday] { move_to(day) }
    expect tiles(florist.open_tab("/subscriptions/{id}"))
      == ["Mar 5: Missed, moved to the end", "Mar 13: Bouquet 1"]
    office = florist.open_tab("/week")
    expect office.is_visible("Saturday, March 6, 2027")
    expect office.texts(css(".stops .badge")) == ["Friday, Mar 5"]
  })
}

test "an unmarked bouquet keeps its date when the day changes later in its own week" {
  play(() => {
    (florist, id) = (signed_in("admin"), sell("ann", 3))
    wait(5 * 24h)
    move_to(:thursday)
    expect dates(florist, id) == ["March 5", "March 11", "March 18"]
    wait(7 * 24h)
    move_to(:monday)
    expect dates(florist, id) == ["March 5", "March 11", "March 15"]
  })
}
