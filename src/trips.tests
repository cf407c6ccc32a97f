// Trips, and what becomes of them when the shop changes its delivery day.
import test_tabs { css }
import server/scenarios { wait }
import ./account { joined }
import ./main { play }
import ./sales { sell }
import ./shop { move_to }
import ./subscriptions { dates }

with scenarios

test "a trip keeps its dates, and its pause follows the delivery day" with test_tabs {
  play(() => {
    (ann, id) = (joined("ann"), sell("ann", 4))
    tab = ann.open_tab("/")
    tab.click("Pause for a trip")
    tab.type("First day away", "2027-03-13")
    tab.type("Last day away", "2027-03-21")
    tab.click("Pause these dates")
    expect dates(ann, id) == ["March 5", "March 12", "March 26", "April 2"]
    move_to(:saturday)
    expect dates(ann, id) == ["March 6", "March 27", "April 3", "April 10"]
    move_to(:friday)
    expect dates(ann, id) == ["March 5", "March 12", "March 26", "April 2"]
    wait(5s)
    expect tab.texts(css(".time-off p")) == ["Mar 13, 2027 – Mar 21, 2027"]
  })
}
