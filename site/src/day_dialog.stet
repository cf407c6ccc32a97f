// Sends one bouquet on another day of its week.
import calls
import widgets/dialog
import widgets/toasts
import ../../src/calendar { Week }
import ../../src/day_changes { DayChoice, RuledOut }
import ../../src/subscriptions { Details }
import ./unmailed
import ./words

pub view DayDialog(details: Details, week: Week, on.close) {
  live other_days = Server.day_changes.other_days(details.id, week)
  live slot = details.slots.first_where(it => it.week == week)

  <dialog.Dialog aria-label="Change day" on.close={on.close()}>
    <div class="stack">
      <h2>"Change day"</h2>
      if @other_days.failure is some(refusal) {
        <p class="alert warning" role="status">{refusal.message}</p>
      } else if @other_days is some(days) and @slot is some(slot) {
        day = words.long_day(slot.date)
        if days.choices.is_empty() {
          <p class="alert" role="status">
            "The bouquet for {day} can't go out on any other day that week."
          </p>
        } else {
          <p class="muted">"Choose another day for the bouquet on {day}. No other date changes."</p>
        }
        for choice in days.choices {
          <DayButton choice={choice} is_florist={details.may_manage} on.done={on.close()}/>
        }
        if not days.ruled_out.is_empty() {
          <ul class="ruled-out muted">
            for other in days.ruled_out { <li>{reason(other, details.may_manage)}</li> }
          </ul>
        }
      }
      <footer class="row"><button class="end" on.click={on.close()}>"Cancel"</button></footer>
    </div>
  </dialog.Dialog>
}

fn reason(other: RuledOut, is_florist: Bool) -> Text {
  day = words.long_day(other.date)
  match other.obstacle {
    :passed => "{day} has already passed."
    :cutoff => "The cutoff for {day} has passed."
    :closed => "The shop is closed on {day}."
    :trip => "{day} is inside {if is_florist { "their" } else { "your" }} trip."
  }
}

view DayButton(choice: DayChoice, is_florist: Bool, on.done) {
  live decision = calls.deciding_on(choice)

  <button
    class="day"
    on.click={
      await Server.day_changes.change(@decision.seen)
      toasts.show("That bouquet now comes on {words.long_day(choice.date)}.", kind: :success)
      if is_florist { await unmailed.warn() }
      await on.done()
    }
  >
    {words.long_day(choice.date)} if choice.is_usual { " (usual day)" }
  </button>
}
