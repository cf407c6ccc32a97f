import server/scenarios { TestClient, wait }
import ./account { joined, signed_in }
import ./calendar { date, weeks }
import ./closures
import ./deliveries { marking }
import ./main { play }
import ./pauses
import ./sales { sell }

with scenarios

// Week:  0  1  2  3  4  5  6
// Ann    x  x  -  x  x
// Bo     x     -     x     x
// Cy     p  x  -  x            The shop is closed in week 2, and Cy has paused week 0.
pub fn busy_shop() -> TestClient {
  florist = signed_in("admin")
  (_, _, cy) = (sell("bo", 3, :every_other_week), sell("ann", 4), sell("cy", 2))
  florist.send(Server.pauses.pause(cy, weeks(0, 0)))
  florist.send(Server.closures.close(weeks(2, 2), "Vacation"))
  florist
}

test "each week's count includes what's delivered, and what's left unmarked is remembered" {
  play(() => {
    florist = busy_shop()
    florist.send(marking(florist.send(Server.board.week_of(none)).stops[0].id, 0))
    expect florist.send(Server.board.outlook()).coming[..8].map(it => it.count)
      == [2, 2, 0, 2, 2, 0, 1, 0]
    expect florist.send(Server.board.outlook()).unmarked.is_empty()

    wait(12 * 24h)
    expect florist.send(Server.board.week_of(none)).date == date("2027-03-19")
    expect florist.send(Server.board.outlook()).unmarked.map(it => "{it.date}: {it.count}")
      == ["2027-03-05: 1", "2027-03-12: 2"]
  })
}

test "a customer can't see the week's list or the counts" {
  play(() => {
    ann = joined("ann")
    expect ann.send(Server.board.week_of(none)) fails e and e.kind is :forbidden
    expect ann.send(Server.board.outlook()) fails e and e.kind is :forbidden
  })
}
