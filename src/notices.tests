import server/scenarios { Checkpoint, checkpoint, wait }
import ./account { joined, signed_in }
import ./calendar { weeks }
import ./closures
import ./main { play }
import ./sales { sell }

with scenarios

pub fn mails_to(name: Str, since: Checkpoint) -> List<Text> {
  wait(2s)
  since.outgoing_calls("MAIL {name}@example.com").map(it => copy it.body)
}

test "a customer is mailed when a reopened week brings a bouquet forward" {
  play(() => {
    (_, _, florist) = (joined("ann"), sell("ann", 4), signed_in("admin"))
    florist.send(Server.closures.close(weeks(1, 1), ""))
    since = checkpoint()
    florist.send(Server.closures.reopen(weeks(1, 1)))
    expect mails_to("ann", since).size == 1
  })
}
