import test_tabs { css }
import server/scenarios
import ./account { joined, signed_in }
import ./calendar { weeks }
import ./main { play }
import ./pauses
import ./sales { sell }

with scenarios

test "the florist sees where each subscription stands, and can search them" with test_tabs {
  play(() => {
    florist = signed_in("admin")
    (_, _, away) = (sell("cy", 4, :every_other_week), sell("ann", 3), sell("bo", 6))
    florist.send(Server.pauses.pause(away, weeks(0, 1)))
    tab = florist.open_tab("/subscriptions")
    expect tab.texts(css(".row-link")) == ["ann", "bo", "cy"]
    expect tab.texts(css("td .badge")) == ["Running out", "Paused", "Active"]
    expect tab.texts(css("td:nth-child(4)")) == ["3 of 3", "6 of 6", "4 of 4"]
    expect tab.texts(css("td:nth-child(5)")) == ["Mar 5, 2027", "Mar 19, 2027", "Mar 5, 2027"]
    expect tab.texts(css("td:nth-child(6)")) == ["Mar 19, 2027", "Apr 23, 2027", "Apr 16, 2027"]
    tab.type("Search", "bo@example")
    expect tab.texts(css(".row-link")) == ["bo"]
  })
}

test "a customer can't list the subscriptions" {
  play(() => {
    expect joined("ann").send(Server.roster.all()) fails e and e.kind is :forbidden
  })
}
