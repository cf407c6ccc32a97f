// The florist's workbench: how many bouquets to make in a week, and who gets them.
import icons { Icon }
import locale
import time { Date }
import ../../src/board { Board, WeekCount }
import ../../src/roster
import ../../src/shop
import ./forecast { Forecast }
import ./layout { Shell }
import ./renewals_screen { RenewalList }
import ./stops { Skipped, Stops }
import ./words

view WeekScreen(of: Date? = none) at "/week" in Shell {
  live shown = await Server.board.week_of(of)
  live outlook = await Server.board.outlook()
  live renewals = await Server.roster.renewals()
  live is_set_up = await Server.shop.is_set_up()

  <title>{heading(@shown)}</title>
  <header class="week-header">
    <hgroup><h1>{heading(@shown)}</h1><p>{locale.date(@shown.date, :full)}</p></hgroup>
    <div class="row screen-only">
      if @shown.date.plus_days(-7) is some(previous) {
        <a class="button icon" href="/week?of={previous}" aria-label="The week before">
          <Icon name={icons.chevron_left}/>
        </a>
      }
      if @shown.date.plus_days(7) is some(next) {
        <a class="button icon" href="/week?of={next}" aria-label="The week after">
          <Icon name={icons.chevron_right}/>
        </a>
      }
      <button class="wide-only" on.click={Window.print()}>
        <Icon name={icons.printer}/>"Print"
      </button>
      <a class="button primary wide-only" href="/subscriptions/new">
        <Icon name={icons.plus}/>"New subscription"
      </a>
    </div>
  </header>
  if not @is_set_up {
    <p class="alert screen-only">
      <span>
        "Welcome! Start by "
        <a href="/settings">"choosing your delivery day, cutoff and time zone"</a> "."
      </span>
    </p>
  }
  <Unmarked weeks={@outlook.unmarked.filter(it => it.week != @shown.week)}/>
  <div class="hero">
    <Count shown={@shown}/>
    <Forecast weeks={@outlook.coming[..12]} current={@shown.week}/>
  </div>
  <div class="columns">
    <Stops shown={@shown}/>
    <div class="side-panels">
      <Skipped shown={@shown}/>
      <section class="screen-only">
        <header><h2>"Running out"</h2></header>
        <RenewalList
          summaries={@renewals.running_out}
          empty="Nobody is near the end of their run."
        />
      </section>
    </div>
  </div>
}

fn heading(shown: Board) -> Text {
  match shown.weeks_from_now {
    -1 => "Last week"
    0 => "This week"
    1 => "Next week"
    ahead if ahead > 0 => "In {ahead} weeks"
    else => "{-shown.weeks_from_now} weeks ago"
  }
}

view Count(shown: Board) {
  live to_deliver = shown.stops.count(stops.is_waiting)
  live delivered = shown.stops.count(stop => stop.slot.status is :delivered)

  <div>
    <p class="eyebrow">"To make"</p>
    <h2 class="count">{words.bouquets(@to_deliver + @delivered)}</h2>
    <p class="cutoff">
      if shown.closure is some(reason) {
        {words.closure(reason)}
      } else if shown.cutoff is some(cutoff) {
        "Customers can change this until {words.cutoff(cutoff)}."
      } else {
        "The cutoff has passed, so customers can't change this."
      }
    </p>
    <dl class="figures">
      <div><dt>"Delivered"</dt><dd>"{@delivered}"</dd></div>
      <div><dt>"To go"</dt><dd>"{@to_deliver}"</dd></div>
    </dl>
  </div>
}

view Unmarked(weeks: [WeekCount]) {
  if weeks.is_empty() { return }
  <p class="alert warning unmarked screen-only">
    <span>
      "Not yet marked delivered or missed: "
      for index, week in weeks {
        if index > 0 { ", " }
        <a href="/week?of={week.date}">
          "{week.count - week.delivered} from {words.day(week.date)}"
        </a>
      }
    </span>
  </p>
}
