import test_tabs { css }
import server/scenarios { wait }
import ./helpers { joined, marking, save_settings, sell, signed_in, weeks }
import ./main { play }
import ./pauses

with scenarios

test "the florist sees where each subscription stands, and can search them" with test_tabs {
  play(() => {
    florist = signed_in("admin")
    (_, _, away) = (sell("cy", 4, :every_other_week), sell("ann", 3), sell("bo", 6))
    florist.send(Server.pauses.pause(away, weeks(0, 1)))
    tab = florist.open_tab("/subscriptions")
    expect tab.texts(css(".row-link")) == ["ann", "bo", "cy"]
    expect tab.texts(css("td .badge")) == ["Running out", "Paused", "Active"]
    expect tab.texts(css("td:nth-child(4)")) == ["3 of 3", "6 of 6", "4 of 4"]
    expect tab.texts(css("td:nth-child(5)")) == ["Mar 5, 2027", "Mar 19, 2027", "Mar 5, 2027"]
    expect tab.texts(css("td:nth-child(6)")) == ["Mar 19, 2027", "Apr 23, 2027", "Apr 16, 2027"]
    tab.type("Search", "bo@example")
    expect tab.texts(css(".row-link")) == ["bo"]
  })
}

test "a customer can't list the subscriptions" {
  play(() => {
    ann = joined("ann")
    expect ann.send(Server.roster.all()) fails e and e.kind is :forbidden
    expect ann.send(Server.roster.renewals()) fails e and e.kind is :forbidden
  })
}

test "subscriptions that are about to run out are listed soonest first, until they're renewed"
    with test_tabs {
  play(() => {
    florist = signed_in("admin")
    _ = (sell("ann", 3, :every_other_week), sell("bo", 4))
    for id in [sell("cy", 4), sell("di", 1)] { florist.send(marking(id, 0)) }
    tab = florist.open_tab("/running-out")
    expect tab.texts(css(".renewals .name")) == ["cy", "ann", "di"]
    expect tab.texts(css(".renewals small")) == [
      "3 of 4 left · ends Mar 26, 2027",
      "3 of 3 left · ends Apr 2, 2027",
      "Last bouquet on Mar 5, 2027",
    ]

    tab.click("Renew cy")
    tab.type("Bouquets", "6")
    tab.click("Record payment")
    expect tab.texts(css(".renewals .name")) == ["ann", "di"]
    tab.click("Subscriptions")
    expect tab.texts(css("td:nth-child(4)")) == ["3 of 3", "4 of 4", "9 of 10", "0 of 1"]
  })
}

test "a run that has ended is listed for eight weeks" {
  play(() => {
    signed_in("admin").send(marking(sell("ann", 1), 0))
    wait(60 * 24h)
    expect signed_in("admin").send(Server.roster.renewals()).just_ended.size == 1
    wait(24h)
    expect signed_in("admin").send(Server.roster.renewals()).just_ended.is_empty()
  })
}

test "a run is running out even if the florist is behind with marking it" with test_tabs {
  play(() => {
    _ = sell("ann", 5)
    wait(14 * 24h)
    expect signed_in("admin").open_tab("/week").texts(css(".renewals .name")) == ["ann"]
  })
}

test "the florist chooses how early to be warned" {
  play(() => {
    (florist, _, _) = (signed_in("admin"), sell("ann", 5), sell("bo", 6))
    save_settings(shop => { shop.running_out_at = 5 })
    expect florist.send(Server.roster.renewals()).running_out.map(it => it.balance.bought) == [5]
  })
}
