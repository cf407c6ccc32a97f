// Pauses all the weeks of a trip, after showing what that would do.
import locale
import time { Date }
import widgets/dialog
import widgets/toasts
import ../../src/trips { Trip, TripPlan }
import ./layout { Field }
import ./words

pub view TripDialog(id: Text, on.close) {
  var from: Date? = none
  var through: Date? = none

  <dialog.Dialog aria-label="Pause for a trip" on.close={on.close()}>
    <div class="stack">
      <h2>"Pause for a trip"</h2>
      <div class="fields">
        <Field label="First day away" type="date" value={edit @from}/>
        <Field label="Last day away" type="date" value={edit @through}/>
      </div>
      if @from is some(from) and @through is some(through) {
        <TripPreview id={id} from={from} through={through} on.close={on.close()}/>
      } else {
        <p class="muted">"Any bouquet in those dates moves to the end of the run."</p>
        <footer class="row"><button class="end" on.click={on.close()}>"Cancel"</button></footer>
      }
    </div>
  </dialog.Dialog>
}

view TripPreview(id: Text, from: Date, through: Date, on.close) {
  live plan = Server.trips.plan(id, from, through)

  if @plan.failure is some(refusal) {
    <p class="alert warning" role="status">{refusal.message}</p>
  } else if @plan is some(trip) {
    <p class="alert" role="status">{outcome(trip)}</p>
    for day in trip.too_late key "{day}" {
      <p class="alert too-late" role="status">{too_late_for(day)}</p>
    }
  }
  <footer class="row">
    <button class="end" on.click={on.close()}>"Cancel"</button>
    if @plan.failure is none and @plan is not none {
      <button
        class="primary"
        on.click={
          too_late = await Server.trips.add(id, Trip { from, through })
          toasts.show("The pause is saved.", kind: :success)
          for day in too_late { toasts.show(too_late_for(day), duration: 0s) }

          await on.close()
        }
      >
        "Pause these dates"
      </button>
    }
  </footer>
}

fn outcome(trip: TripPlan) -> Text {
  if trip.ends is some(ends) and not trip.moved.is_empty() {
    days = locale.list(trip.moved.map(words.day))
    "This moves {words.bouquets(trip.moved.size)} ({days}), so the last one will come on {locale.date(ends)}."
  } else if trip.too_late.is_empty() {
    "No bouquet is due in those dates now. A pause will keep it that way."
  } else {
    "No bouquet is due in those dates now."
  }
}

fn too_late_for(day: Date) -> Text {
  "{words.day(day)} is past its cutoff, so it isn't paused yet. It has no bouquet, and won't get one while this trip stands."
}
