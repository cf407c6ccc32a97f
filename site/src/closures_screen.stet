// The year ahead, where a florist closes and reopens weeks.
import locale
import widgets/dialog
import ../../src/board { WeekCount }
import ../../src/calendar { Span, Week }
import ../../src/closures { Closure }
import ../../src/state { Reason }
import ./layout { Field, FormButtons, Shell }
import ./unmailed
import ./words

view ClosuresScreen() at "/closures" in Shell {
  live outlook = await Server.board.outlook()
  live planned = await Server.closures.upcoming()
  live months = Set.of(@outlook.coming.map(week => week.date.with_day(1))).keys()
  var closing_from: Week? = none

  <title>"Closures"</title>
  <header>
    <hgroup>
      <h1>"Closures"</h1>
      <p>
        "Choose a delivery day to close its week. Those bouquets move to the end of their runs."
      </p>
    </hgroup>
  </header>
  <div class="columns">
    <section class="wide">
      <header><h2>"The year ahead"</h2></header>
      <div class="year">
        for month in @months key "{month}" {
          <div class="month">
            <h3>{locale.date(month, :month_and_year)}</h3>
            for week in @outlook.coming if week.date.with_day(1) == month {
              <WeekButton week={week} on.close={@closing_from = week.week}/>
            }
          </div>
        }
      </div>
    </section>
    <Planned planned={@planned}/>
  </div>
  if @closing_from is some(first) {
    <CloseDialog
      first={first}
      choices={@outlook.coming.filter(it => it.week >= first)}
      on.close={@closing_from = none}
    />
  }
}

fn reopen(span: Span, days: Str) {
  detail = "Bouquets will be scheduled then again, and those runs will end sooner."
  if await dialog.confirm("Reopen for {days}?", detail: detail, accept: "Reopen the shop") {
    await Server.closures.reopen(span)
    await unmailed.warn()
  }
}

view WeekButton(week: WeekCount, on.close) {
  live day = words.day(week.date)

  if week.is_closed {
    <button
      class="plain week closed"
      aria-label="Reopen the week of {@day}"
      on.click={await reopen(Span { first: week.week, last: week.week }, @day)}
    >
      <strong>"{week.date.day}"</strong><small>"Closed"</small>
    </button>
  } else {
    <button class="plain week" aria-label="Close the week of {@day}" on.click={on.close()}>
      <strong>"{week.date.day}"</strong>
      <small>
        if week.count > 0 { "{week.count} due" } else { "Open" }
      </small>
    </button>
  }
}

view Planned(planned: [Closure]) {
  <section>
    <header><h2>"Planned"</h2></header>
    if planned.is_empty() { <p class="empty">"The shop is open every week."</p> }
    <ul class="list planned">
      for closure in planned key closure.weeks.span.first {
        days = words.days(closure.weeks)
        <li>
          <div><p>{days}</p><small>{closure.reason}</small></div>
          <button
            class="small"
            aria-label="Reopen {days}"
            on.click={await reopen(closure.weeks.span, days)}
          >
            "Reopen"
          </button>
        </li>
      }
    </ul>
  </section>
}

view CloseDialog(first: Week, choices: [WeekCount], on.close) {
  var last = first
  live moved = choices
    .filter(it => it.week <= @last)
    .flat_map(it => copy it.rounds)
    .sum(it => it.count - it.delivered)

  fn close(reason: Reason) {
    await Server.closures.close(Span { first, last: @last }, reason)
    await on.close()
  }

  <dialog.Dialog aria-label="Close some weeks" on.close={on.close()}>
    <form on.submit={await close(form)}>
      <h2>"Close some weeks"</h2>
      <label>
        "No deliveries on"
        <select value={edit @last}>
          for index, choice in choices {
            from = words.day(choices[0].date)
            <option value="{choice.week}">
              if index == 0 {
                "{from} only"
              } else {
                "{from} – {words.day(choice.date)} ({index + 1} weeks)"
              }
            </option>
          }
        </select>
      </label>
      <Field label="Reason, which customers see" name="reason" placeholder="Summer vacation"/>
      <p class="alert" role="status">"{words.bouquets(@moved)} will move to a later week."</p>
      <FormButtons submit="Close the shop" on.cancel={on.close()}/>
    </form>
  </dialog.Dialog>
}
