import calls { ExportCall, Seen }
import server/scenarios { wait }
import ./amendments
import ./closures
import ./helpers { date, joined, sell, signed_in, week, weeks }
import ./main { play }
import ./pauses
import ./subscriptions { Timing }
import ./trips

with scenarios

fn changes_to(timing: Timing, number: Int) -> List<ExportCall<()>> {
  [
    Server.amendments.reschedule(Seen.of(timing), :weekly, week(number)),
    Server.pauses.pause(timing.id, weeks(1, number)),
    Server.closures.close(weeks(1, number), ""),
  ]
}

test "nothing is paused, closed or started more than five years ahead" {
  play(() => {
    florist = signed_in("admin")
    timing = florist.send(Server.subscriptions.one(sell("ann", 2))).timing
    expect sell("bo", 1, from: 261) fails e and e.message.contains("more than 5 years away")
    for call in changes_to(timing, 261) {
      expect florist.send(call) fails e and e.message.contains("more than 5 years away")
    }

    expect sell("bo", 1, from: 260) succeeds
    for call in changes_to(timing, 260) { expect florist.send(call) succeeds }
  })
}

test "a trip can begin today, but not yesterday" {
  play(() => {
    (ann, id) = (joined("ann"), sell("ann", 2))
    wait(24h)
    through = date("2027-03-05")
    expect ann.send(Server.trips.plan(id, date("2027-03-02"), through)).moved == [through]
    expect ann.send(Server.trips.plan(id, date("2027-03-01"), through)) fails e
      and e.message == "March 1, 2027 has already passed."
  })
}
