// Trips, and what becomes of them when the shop changes its delivery day.
import random
import test_tabs { css }
import time { Date }
import server/scenarios { TestClient, wait }
import ./account { joined, signed_in }
import ./calendar { Weekday, weeks }
import ./closures
import ./deadlines
import ./diary { date_of }
import ./main { play }
import ./pauses
import ./sales { sell }
import ./shop { move_to }
import ./subscriptions { dates }

with scenarios

test "a trip keeps its dates, and its pause follows the delivery day" with test_tabs {
  play(() => {
    (ann, id) = (joined("ann"), sell("ann", 4))
    tab = ann.open_tab("/")
    tab.click("Pause for a trip")
    tab.type("First day away", "2027-03-13")
    tab.type("Last day away", "2027-03-21")
    tab.click("Pause these dates")
    expect dates(ann, id) == ["March 5", "March 12", "March 26", "April 2"]
    move_to(:saturday)
    expect dates(ann, id) == ["March 6", "March 27", "April 3", "April 10"]
    move_to(:friday)
    expect dates(ann, id) == ["March 5", "March 12", "March 26", "April 2"]
    wait(5s)
    expect tab.texts(css(".time-off p")) == ["Mar 13, 2027 – Mar 21, 2027"]
  })
}

fn enter(customer: TestClient, id: Str, from: Date, through: Date) {
  plan = customer.send(Server.pauses.plan_trip(id, from, through))
  customer.send(Server.pauses.pause(id, plan.span))
}

test "on any delivery day, bouquets come in the first weeks when the customer is home" {
  seed = each(1..=20)
  play(() => {
    (ann, id) = (joined("ann"), sell("ann", 8))
    var rng = random.new(seed), days_away = Set<Int>()
    for _ in 0..3 {
      first = rng.below(50)
      last = first + 6 + rng.below(10)
      enter(ann, id, date_of(first), date_of(last))
      for day in first..=last { days_away.add(day) }
    }

    (paused, closed) = (rng.below(8), rng.below(8))
    ann.send(Server.pauses.pause(id, weeks(paused, paused)))
    signed_in("admin").send(Server.closures.close(weeks(closed, closed), ""))
    open_weeks = List.filled_by(30, i => i).filter(it => it != paused and it != closed)
    for _ in 0..5 {
      weekday = rng.below(7)
      move_to(Weekday.all[weekday])
      at_home = open_weeks.map(it => 7 * it + weekday).filter(day => not days_away.has(day))
      expect dates(ann, id) == at_home[..8].map(day => deadlines.day_text(date_of(day)))
    }
  })
}
