// The trips, pauses and closures that are still ahead, including any after the run's last bouquet.
import ../../src/pauses
import ../../src/subscriptions { Details }
import ../../src/trips
import ./words

pub view TimeOff(details: Details) {
  <section>
    <header><h2>"Pauses and closures"</h2></header>
    <ul class="list time-off">
      for trip in details.trips key "{trip.from} {trip.through}" {
        days = words.date_range(trip.from, trip.through)
        <li>
          <div><p>{days}</p><small>"Trip"</small></div>
          <button
            class="small"
            aria-label="Cancel the trip for {days}"
            on.click={await Server.trips.cancel(details.id, trip)}
          >
            "Cancel trip"
          </button>
        </li>
      }
      for pause in details.pauses key pause.span.first {
        <li>
          <div><p>{words.days(pause)}</p><small>"Paused"</small></div>
          <button
            class="small"
            aria-label="Cancel the pause for {words.days(pause)}"
            on.click={await Server.pauses.resume(details.id, pause.span)}
          >
            "Cancel pause"
          </button>
        </li>
      }
      for closure in details.closures key closure.weeks.span.first {
        <li>
          <div>
            <p>{words.days(closure.weeks)}</p>
            <small>{words.closure(closure.reason)}</small>
          </div>
        </li>
      }
      if details.closures.is_empty() and details.pauses.is_empty() and details.trips.is_empty() {
        <li class="muted">"Nothing further is planned."</li>
      }
    </ul>
  </section>
}
