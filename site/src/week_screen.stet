// The florist's workbench: how many bouquets to make in a week, and who gets them.
import icons { Icon }
import locale
import time { Date }
import ../../src/board { Board, RoundCount }
import ../../src/roster
import ../../src/rota { RoundId }
import ../../src/shop
import ./forecast { Forecast }
import ./layout { Shell }
import ./renewals_screen { RenewalList }
import ./stops { Skipped, Stops }
import ./words

view WeekScreen(of: Date? = none) at "/week" in Shell {
  live shown = await Server.board.week_of(of)
  live outlook = await Server.board.outlook()
  live renewals = await Server.roster.renewals()
  live is_set_up = await Server.shop.is_set_up()
  var printed_alone: RoundId? = none

  action print(round: RoundId?) {
    restart if running

    @printed_alone = round
    _ = await Window.next_frame()
    Window.print()
  }

  // On a phone, printing goes on after the call has returned.
  task restore_the_other_rounds {
    run while @printed_alone is not none

    await Window.wait_for(["afterprint"])
    @printed_alone = none
  }

  <title>{heading(@shown)}</title>
  <header class="week-header">
    <hgroup><h1>{heading(@shown)}</h1><p>{days(@shown)}</p></hgroup>
    <div class="row screen-only">
      if @shown.date.plus_days(-7) is some(previous) {
        <a class="button icon" href="/week?of={previous}" aria-label="The week before">
          <Icon name={icons.chevron_left}/>
        </a>
      }
      if @shown.date.plus_days(7) is some(next) {
        <a class="button icon" href="/week?of={next}" aria-label="The week after">
          <Icon name={icons.chevron_right}/>
        </a>
      }
      <button class="wide-only" on.click={print(none)}>
        <Icon name={icons.printer}/>"Print"
      </button>
      <a class="button primary wide-only" href="/subscriptions/new">
        <Icon name={icons.plus}/>"New subscription"
      </a>
    </div>
  </header>
  if not @is_set_up {
    <p class="alert screen-only">
      <span>
        "Welcome! Start by "
        <a href="/settings">"choosing your delivery day, cutoff and time zone"</a> "."
      </span>
    </p>
  }
  <Unmarked
    rounds={@outlook.unmarked.filter(it => it.week != @shown.week or @shown.rounds.size > 1)}
  />
  <div class="hero" class.screen-only={@printed_alone is not none}>
    <Count shown={@shown}/>
    <Forecast weeks={@outlook.coming[..12]} current={@shown.week}/>
  </div>
  <div class="columns">
    <div class="wide rounds">
      if @shown.rounds.is_empty() { <p class="empty">"No bouquets go out in this week."</p> }
      for list in @shown.rounds {
        <Stops
          shown={@shown}
          list={list}
          is_printed={@printed_alone is none or @printed_alone == list.round}
          on.print={print(list.round)}
        />
      }
    </div>
    <div class="side-panels" class.screen-only={@printed_alone is not none}>
      <Skipped shown={@shown}/>
      <section class="screen-only">
        <header><h2>"Running out"</h2></header>
        <RenewalList
          summaries={@renewals.running_out}
          empty="Nobody is near the end of their run."
        />
      </section>
    </div>
  </div>
}

fn heading(shown: Board) -> Text {
  match shown.weeks_from_now {
    -1 => "Last week"
    0 => "This week"
    1 => "Next week"
    ahead if ahead > 0 => "In {ahead} weeks"
    else => "{-shown.weeks_from_now} weeks ago"
  }
}

fn days(shown: Board) -> Text {
  if shown.rounds.size < 2 { return locale.date(shown.date, :full) }
  words.date_range(shown.date, shown.rounds[shown.rounds.size - 1].date)
}

view Count(shown: Board) {
  live total = shown.rounds.sum(list => stops.count(list.stops))
  live to_deliver = shown.rounds.sum(list => list.stops.count(stops.is_waiting))

  <div>
    <p class="eyebrow">"To make"</p>
    <h2 class="count">{words.bouquets(@total)}</h2>
    if shown.rounds is [only] { <p class="cutoff">{stops.standing(only)}</p> }
    <dl class="figures">
      <div><dt>"Delivered"</dt><dd>"{@total - @to_deliver}"</dd></div>
      <div><dt>"To go"</dt><dd>"{@to_deliver}"</dd></div>
    </dl>
  </div>
}

view Unmarked(rounds: [RoundCount]) {
  if rounds.is_empty() { return }
  <p class="alert warning unmarked screen-only">
    <span>
      "Not yet marked delivered or missed: "
      for index, round in rounds key "{round.week} {round.round}" {
        if index > 0 { ", " }
        <a href="/week?of={round.date}#round-{round.round}">
          "{round.count - round.delivered} from {words.day(round.date)}"
        </a>
      }
    </span>
  </p>
}
