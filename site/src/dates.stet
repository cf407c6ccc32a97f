// A subscription's weeks, with a tile for each.
import icons { Icon }
import ../../src/calendar { Span, Week }
import ../../src/pauses
import ../../src/state { Shop }
import ../../src/subscriptions { Details }
import ../../src/timeline { Slot, Status }
import ./day_dialog { DayDialog }
import ./rounds { Choice }
import ./switch_dialog { SwitchDialog }
import ./trip_dialog { TripDialog }
import ./words

// A customer of some years has a long history, so all but this many past weeks are folded away.
const past_weeks_shown = 6

pub view Dates(details: Details, settings: Shop) {
  var shows_all = false
  var is_planning_trip = false
  var changing_day: Week? = none
  var switch_among: List<Choice>? = none  // These stay as they were while the dialog is open.
  live other_rounds = switch_dialog.choices_for(details, settings)
  live past = details.slots.find_where(slot => slot.status is :unmarked or not slot.is_past)
    else details.slots.size
  live folded = if @shows_all { 0 } else { max(0, @past - past_weeks_shown) }

  <section>
    <header>
      <h2>"Dates"</h2>
      <div class="row">
        if not @other_rounds.is_empty() {
          <button on.click={@switch_among = @other_rounds}>
            <Icon name={icons.arrow_left_right}/>"Switch round"
          </button>
        }
        if details.next is not none {
          <button on.click={@is_planning_trip = true}>
            <Icon name={icons.luggage}/>"Pause for a trip"
          </button>
        }
      </div>
    </header>
    if @switch_among is some(among) {
      <SwitchDialog details={details} among={among} on.close={@switch_among = none}/>
    }
    if @is_planning_trip {
      <TripDialog id={details.id} on.close={@is_planning_trip = false}/>
    }
    if @changing_day is some(week) {
      <DayDialog details={details} week={week} on.close={@changing_day = none}/>
    }
    if @folded > 0 {
      <p>
        <button class="link" on.click={@shows_all = true}>
          "Show {@folded.with_noun("earlier week", "earlier weeks")}"
        </button>
      </p>
    }
    <ol class="slots" class.roomy={settings.rounds.size > 1}>
      for slot in details.slots[@folded..] {
        <SlotTile slot={slot}>
          <PauseButton details={details} slot={slot}/>
          if settings.rounds.size > 1
              and slot.status is :scheduled
              and slot.week >= details.may_move_from {
            <button
              class="small"
              aria-label="Change day for {words.day(slot.date)}"
              on.click={@changing_day = slot.week}
            >
              "Change day"
            </button>
          }
          if details.may_manage and slot.status is :unmarked {
            <a class="button small" href="/week?of={slot.date}">"Mark it"</a>
          }
        </SlotTile>
      }
    </ol>
  </section>
}

view SlotTile(slot: Slot, children: view()) {
  <li class="slot is-{slot.status.name}">
    <StatusIcon status={slot.status}/>
    <h3>{words.day(slot.date)}</h3>
    if slot.is_changed {
      <span class="changed">{words.changed_day(slot.date)}</span>
    }
    <p>{caption(slot)}</p>
    <footer>children()</footer>
  </li>
}

view PauseButton(details: Details, slot: Slot) {
  span = Span { first: slot.week, last: slot.week }
  day = words.day(slot.date)

  if slot.is_past or slot.status is not :scheduled | :paused { return }
  if slot.week < details.may_move_from {
    <small><Icon name={icons.lock}/>"Past the cutoff"</small>
  } else if slot.status is :paused {
    <button
      class="small"
      aria-label="Resume {day}"
      on.click={await Server.pauses.resume(details.id, span)}
    >
      "Resume"
    </button>
  } else {
    <button
      class="small"
      aria-label="Pause {day}"
      on.click={await Server.pauses.pause(details.id, span)}
    >
      "Pause"
    </button>
  }
}

fn caption(slot: Slot) -> Text {
  match slot.status {
    :delivered => "Delivered"
    :scheduled => "Bouquet {slot.number else panic("a scheduled week has a bouquet")}"
    :unmarked => "Not confirmed yet"
    :missed => "Missed, moved to the end"
    :closed => "Shop closed"
    :paused => "Paused"
  }
}

view StatusIcon(status: Status) {
  match status {
    :delivered => <Icon name={icons.check}/>
    :scheduled => <Icon name={icons.flower_2}/>
    :unmarked => <Icon name={icons.hourglass}/>
    :missed => <Icon name={icons.redo_2}/>
    :closed => <Icon name={icons.store}/>
    :paused => <Icon name={icons.luggage}/>
  }
}
