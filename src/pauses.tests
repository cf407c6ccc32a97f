import test_tabs { css }
import server/scenarios { anonymous, wait }
import ./closures
import ./helpers { dates, figures, joined, save_settings, sell, signed_in, tiles, weeks }
import ./main { play }

with scenarios

const too_late = "The cutoff for March 5 has passed, so only the shop can change that week."

test "a pause that overlaps a closure costs nothing, and holds when the shop reopens" {
  play(() => {
    (ann, florist, id) = (joined("ann"), signed_in("admin"), sell("ann", 3))
    florist.send(Server.closures.close(weeks(2, 3), ""))
    ann.send(Server.pauses.pause(id, weeks(1, 2)))
    expect dates(ann, id) == ["March 5", "April 2", "April 9"]
    florist.send(Server.closures.reopen(weeks(2, 3)))
    expect dates(ann, id) == ["March 5", "March 26", "April 2"]
    ann.send(Server.pauses.resume(id, weeks(1, 2)))
    expect dates(ann, id) == ["March 5", "March 12", "March 19"]
  })
}

test "after the cutoff, by the shop's clock, only a florist can pause or resume the week" {
  play(() => {
    (ann, florist, id) = (joined("ann"), signed_in("admin"), sell("ann", 2))
    save_settings(shop => { shop.time_zone = "America/New_York" })
    (pausing, resuming) =
      (Server.pauses.pause(id, weeks(0, 1)), Server.pauses.resume(id, weeks(0, 1)))

    wait(37h + 58m)  // It's 5:58 PM on Tuesday in New York.
    ann.send(pausing)
    ann.send(resuming)
    wait(2m)
    expect ann.send(pausing) fails e and e.message == too_late
    expect dates(ann, id) == ["March 5", "March 12"]

    florist.send(pausing)
    expect ann.send(resuming) fails e and e.message == too_late
    expect dates(ann, id) == ["March 19", "March 26"]
    wait(4 * 24h)
    expect florist.send(resuming) fails e and e.message == "March 5 has already passed."
  })
}

test "nobody can move someone else's dates" {
  play(() => {
    (ann, bo, id) = (joined("ann"), joined("bo"), sell("ann", 2))
    ann.send(Server.pauses.pause(id, weeks(1, 1)))
    for call in [Server.pauses.pause(id, weeks(0, 0)), Server.pauses.resume(id, weeks(1, 1))] {
      expect bo.send(call) fails e and e.kind is :not_found
      expect anonymous().send(call) fails e and e.kind is :signed_out
    }

    expect dates(ann, id) == ["March 5", "March 19"]
  })
}

// ## Through the page

test "a customer pauses a week, sees the end move, and resumes it" with test_tabs {
  play(() => {
    (ann, _) = (joined("ann"), sell("ann", 2))
    tab = ann.open_tab("/")
    expect tab.has_text(css(".cutoff"), "until Tuesday, Mar 2 at 6:00")
    tab.click("Pause Mar 5")
    expect tiles(tab) == ["Mar 5: Paused", "Mar 12: Bouquet 1", "Mar 19: Bouquet 2"]
    expect figures(tab) == ["2", "0", "2", "Mar 19, 2027"]
    expect tab.has_text(css(".cutoff"), "until Tuesday, Mar 9 at 6:00")
    tab.click("Resume Mar 5")
    expect tiles(tab) == ["Mar 5: Bouquet 1", "Mar 12: Bouquet 2"]
  })
}

test "a pause that only reaches the shop after the cutoff is refused" with test_tabs {
  play(() => {
    (ann, id) = (joined("ann"), sell("ann", 2))
    wait(32h + 59m)
    tab = ann.open_tab("/")
    wait(50s)
    tab.set_network(:offline)
    tab.click("Pause Mar 5")
    wait(11s)
    tab.set_network(:ok)
    wait(15s)
    expect tab.is_visible(too_late) and dates(ann, id) == ["March 5", "March 12"]
    expect tab.is_visible("Past the cutoff") and not tab.is_visible("Pause Mar 5")
  })
}

test "a customer who comes home early cancels the rest of their pause" with test_tabs {
  play(() => {
    (ann, id) = (joined("ann"), sell("ann", 1))
    ann.send(Server.pauses.pause(id, weeks(0, 2)))
    wait(2 * 24h)
    tab = ann.open_tab("/")
    tab.click("Cancel the pause for Mar 12, 2027 – Mar 19, 2027")
    expect tiles(tab) == ["Mar 5: Paused", "Mar 12: Bouquet 1"]
  })
}
