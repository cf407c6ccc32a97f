// A round's deliveries, to tick off one by one or all at once.
import icons { Icon }
import locale
import time { Date }
import widgets/dialog
import ../../src/board { Board, RoundList, Stop }
import ../../src/calendar { Week }
import ../../src/deliveries { Mark }
import ../../src/rota { RoundId }
import ../../src/timeline { Slot }
import ./words

pub fn is_waiting(stop: Stop) -> Bool { stop.slot.status is :scheduled | :unmarked }

fn by_name(take listed: List<Stop>) -> List<Stop> {
  locale.sort_by(edit listed, stop => stop.name)
  listed
}

pub fn count(stops: [Stop]) -> Int { stops.count(stop => stop.slot.status is not :missed) }

// Says why the round is closed, or else until when it can be changed.
pub fn standing(list: RoundList) -> Text {
  if list.closure is some(reason) { return words.closure(reason) }
  cutoff = list.cutoff else return "The cutoff has passed, so customers can't change this."
  "Customers can change this until {words.cutoff(cutoff)}."
}

// A week's only round needs no date or count of its own, since the top of the screen has those.
pub view Stops(shown: Board, list: RoundList, is_printed: Bool, on.print) {
  live listed = by_name(list.stops)
  live waiting = @listed.filter(is_waiting).map(stop => stop.id)
  live may_mark = shown.weeks_from_now <= 0
  live has_others = shown.rounds.size > 1
  live day = words.long_day(list.date)

  // The ids are those that were shown at the click, so one that's added meanwhile isn't marked.
  action mark_all(ids: List<Text>, week: Week, round: RoundId) {
    skip if running

    if await dialog.confirm("Mark {words.bouquets(ids.size)} as delivered?", accept: "Mark them") {
      await Server.deliveries.mark(ids, week, round, :delivered)
    }
  }

  <section id="round-{list.round}" class="round" class.screen-only={not is_printed}>
    <header>
      if @has_others {
        <hgroup>
          <h2>"{@day} · {words.bouquets(count(list.stops))}"</h2>
          <p>{standing(list)}</p>
        </hgroup>
      } else {
        <h2>"Deliveries"</h2>
      }
      <div class="row screen-only">
        if @may_mark and not @waiting.is_empty() {
          <button
            class="ghost"
            aria-label={if @has_others { "Mark all delivered for {@day}" }}
            on.click={mark_all(@waiting, shown.week, list.round)}
          >
            <Icon name={icons.check_check}/>"Mark all delivered"
          </button>
        }
        if @has_others and not @listed.is_empty() {
          <button class="ghost" aria-label="Print {@day}" on.click={on.print()}>
            <Icon name={icons.printer}/>"Print"
          </button>
        }
      </div>
    </header>
    if @listed.is_empty() {
      <p class="empty">
        "No bouquets go out {if @has_others { "on this round" } else { "in this week" }}."
      </p>
    }
    <ul class="list stops">
      for stop in @listed {
        <StopRow stop={stop} day={list.date} may_mark={@may_mark}/>
      }
    </ul>
  </section>
}

view StopRow(stop: Stop, day: Date, may_mark: Bool) {
  <li tabindex="-1">
    <div>
      <p class="row">
        <a class="name" href="/subscriptions/{stop.id}">{stop.name}</a>
        if stop.slot.number is some(number) {
          if number == stop.bought {
            <span class="badge warning">"Last of {stop.bought}"</span>
          } else {
            <span class="badge">"{number} of {stop.bought}"</span>
          }
        }
        if stop.slot.is_changed {
          <span class="badge">{words.changed_day(stop.slot.date)}</span>
        }
        if stop.slot.date != day {
          <span class="badge">{words.long_day(stop.slot.date)}</span>
        }
      </p>
      <small>
        {stop.delivery.address} if not stop.delivery.phone.is_blank() { " · {stop.delivery.phone}" }
      </small>
      if not stop.delivery.notes.is_blank() { <small class="notes">{stop.delivery.notes}</small> }
    </div>
    match stop.slot.status {
      :delivered => <Marked stop={stop} mark={:delivered}/>
      :missed => <Marked stop={stop} mark={:missed}/>
      else => if may_mark { <MarkButtons stop={stop}/> }
    }
  </li>
}

view MarkButtons(stop: Stop) {
  fn mark(outcome: Mark) {
    await Server.deliveries.mark([stop.id], stop.slot.week, stop.round, outcome)
  }

  <span class="row screen-only">
    <button
      class="small"
      aria-label="Mark delivered for {stop.name}"
      on.click={await mark(:delivered)}
    >
      <Icon name={icons.check}/>"Mark delivered"
    </button>
    <button class="ghost small" aria-label="Missed for {stop.name}" on.click={await mark(:missed)}>
      "Missed"
    </button>
  </span>
}

view Marked(stop: Stop, mark: Mark) {
  fn undo(id: Text, slot: Slot, seen: Mark) {
    owed_on = await Server.deliveries.plan_undo(id, slot.week)
    if owed_on is some(day) {
      noun = if seen is :delivered { "delivery" } else { "miss" }
      is_sure = await dialog.confirm(
        "Undo {stop.name}'s {noun}?",
        detail: "This bouquet can't go back to {words.day(slot.date)}, so it would be owed on {locale.date(day, :full)}. This can't be reversed.",
        accept: "Undo the {noun}",
        decline: "Keep it {seen.name}",
        is_destructive: true,
      )
      if not is_sure { return }
    }

    await Server.deliveries.unmark(id, slot.week, seen, agreed: owed_on)
  }

  <span class="row">
    match mark {
      :delivered => <span class="status success">"Delivered"</span>
      :missed => <span class="status warning">"Missed, moved to the end"</span>
    }
    <button
      class="ghost small screen-only"
      aria-label="Undo for {stop.name}"
      on.click={await undo(stop.id, stop.slot, mark)}
    >
      "Undo"
    </button>
  </span>
}

pub view Skipped(shown: Board) {
  live away = by_name(shown.paused)

  if @away.is_empty() { return }
  <section>
    <header><h2>"Paused"</h2></header>
    <ul class="list skipped">
      for stop in @away {
        <li><a class="name" href="/subscriptions/{stop.id}">{stop.name}</a></li>
      }
    </ul>
  </section>
}
