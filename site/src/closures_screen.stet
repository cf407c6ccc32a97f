// The year ahead, where a florist closes and reopens weeks.
import locale
import time { Date }
import widgets/dialog
import ../../src/board { WeekCount }
import ../../src/calendar { Span, Week }
import ../../src/closures { Planned }
import ../../src/rota { RoundId }
import ../../src/shop
import ../../src/state { Reason }
import ./layout { Field, FormButtons, Shell }
import ./rounds { Choice, RoundsField }
import ./unmailed
import ./words

// What a florist has asked to reopen, with the rounds to suggest.
data Reopening { span: Span, days: Text, rounds: List<RoundId>? = none }

// These count every round, offered or not, since closing the week closes them all.
fn first_day(week: WeekCount) -> Date { week.rounds[0].date }

fn last_day(week: WeekCount) -> Date { week.rounds[week.rounds.size - 1].date }

view ClosuresScreen() at "/closures" in Shell {
  live outlook = await Server.board.outlook()
  live planned = await Server.closures.upcoming()
  live months = Set.of(@outlook.coming.map(week => first_day(week).with_day(1))).keys()
  live settings = await Server.shop.settings()
  live all_rounds = rounds.choices(@settings)
  var closing_from: Week? = none
  var reopening: Reopening? = none

  <title>"Closures"</title>
  <header>
    <hgroup>
      <h1>"Closures"</h1>
      <p>
        "Choose a delivery day to close its week. Those bouquets move to the end of their runs."
      </p>
    </hgroup>
  </header>
  <div class="columns">
    <section class="wide">
      <header><h2>"The year ahead"</h2></header>
      <div class="year">
        for month in @months key "{month}" {
          <div class="month">
            <h3>{locale.date(month, :month_and_year)}</h3>
            for week in @outlook.coming if first_day(week).with_day(1) == month {
              <WeekButton
                week={week}
                on.close={@closing_from = week.week}
                on.reopen={@reopening = value}
              />
            }
          </div>
        }
      </div>
    </section>
    <PlannedList planned={@planned} all_rounds={@all_rounds} on.reopen={@reopening = value}/>
  </div>
  if @closing_from is some(first) {
    <CloseDialog
      first={first}
      choices={@outlook.coming.filter(it => it.week >= first)}
      all_rounds={@all_rounds}
      on.close={@closing_from = none}
    />
  }
  if @reopening is some(reopening) {
    <ReopenDialog asked={reopening} all_rounds={@all_rounds} on.close={@reopening = none}/>
  }
}

view WeekButton(week: WeekCount, on.close, on.reopen: Reopening) {
  live days = words.day_range(first_day(week), last_day(week))
  live ahead = week.rounds.filter(round => not round.is_past)

  if @ahead.all(round => round.is_closed) {
    <button
      class="plain week closed"
      aria-label="Reopen the week of {@days}"
      on.click={on.reopen(Reopening {
        span: Span { first: week.week, last: week.week },
        days: @days,
      })}
    >
      <WeekDays week={week}/><small>"Closed"</small>
    </button>
  } else {
    is_partly_closed = @ahead.any(round => round.is_closed)
    <button
      class="plain week"
      class.partly={is_partly_closed}
      aria-label="Close the week of {@days}"
      on.click={on.close()}
    >
      <WeekDays week={week}/>
      <small>
        if week.count > 0 {
          "{week.count} due"
        } else if is_partly_closed {
          "Partly"
        } else {
          "Open"
        }
      </small>
    </button>
  }
}

view WeekDays(week: WeekCount) {
  if week.rounds.size == 1 {
    <strong>"{first_day(week).day}"</strong>
  } else {
    <strong class="range">
      <span>"{words.day(first_day(week))} – "</span><span>{words.day(last_day(week))}</span>
    </strong>
  }
}

view PlannedList(planned: [Planned], all_rounds: [Choice], on.reopen: Reopening) {
  <section>
    <header><h2>"Planned"</h2></header>
    if planned.is_empty() { <p class="empty">"The shop is open every week."</p> }
    <ul class="list planned">
      for closure in planned key "{closure.weeks.span.first} {closure.rounds[0]}" {
        days = words.days(closure.weeks)
        only = if closure.rounds.size < all_rounds.size { some(copy closure.rounds) } else { none }
        names = all_rounds.filter(it => closure.rounds.has(it.id)).map(it => words.round(it.day))
        <li>
          <div>
            <p>{days}</p>
            if only is not none { <small>"{locale.list(names)} only"</small> }
            <small>{closure.reason}</small>
          </div>
          <button
            class="small"
            aria-label="Reopen {days}"
            on.click={on.reopen(Reopening {
              span: closure.weeks.span,
              days: words.days(closure.whole_weeks),
              rounds: only,
            })}
          >
            "Reopen"
          </button>
        </li>
      }
    </ul>
  </section>
}

view ReopenDialog(asked: Reopening, all_rounds: [Choice], on.close) {
  var chosen = asked.rounds

  <dialog.Dialog aria-label="Reopen" on.close={on.close()}>
    <form
      on.submit={
        await Server.closures.reopen(asked.span, rounds: @chosen)
        await unmailed.warn()
        await on.close()
      }
    >
      <h2>"Reopen for {asked.days}?"</h2>
      <p class="muted">"Bouquets will be scheduled then again, and those runs will end sooner."</p>
      <RoundsField among={all_rounds} chosen={edit @chosen}/>
      <FormButtons submit="Reopen the shop" on.cancel={on.close()}/>
    </form>
  </dialog.Dialog>
}

view CloseDialog(first: Week, choices: [WeekCount], all_rounds: [Choice], on.close) {
  var last = first
  var chosen: List<RoundId>? = none
  live moved = choices
    .filter(it => it.week <= @last)
    .flat_map(it => copy it.rounds)
    .filter(it => not it.is_past and @chosen?.has(it.round) != false)
    .sum(it => it.count - it.delivered)

  fn close(reason: Reason) {
    await Server.closures.close(Span { first, last: @last }, reason, rounds: @chosen)
    await on.close()
  }

  <dialog.Dialog aria-label="Close some weeks" on.close={on.close()}>
    // allow(unchecked-edit): none of these fields starts from a saved value.
    <form on.submit={await close(form)}>
      <h2>"Close some weeks"</h2>
      <label>
        if all_rounds.size > 1 { "No deliveries in the week of" } else { "No deliveries on" }
        <select value={edit @last}>
          for index, choice in choices {
            days = words.day_range(first_day(choices[0]), last_day(choice))
            <option value="{choice.week}">
              if index == 0 { "{days} only" } else { "{days} ({index + 1} weeks)" }
            </option>
          }
        </select>
      </label>
      <RoundsField among={all_rounds} chosen={edit @chosen}/>
      <Field label="Reason, which customers see" name="reason" placeholder="Summer vacation"/>
      <p class="alert" role="status">"{words.bouquets(@moved)} will move to a later week."</p>
      <FormButtons submit="Close the shop" on.cancel={on.close()}/>
    </form>
  </dialog.Dialog>
}
