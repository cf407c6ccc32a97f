// A bar for each of the coming weeks, which links to that week's list.
import ../../src/board { WeekCount }
import ../../src/calendar { Week }
import ./words

pub view Forecast(weeks: [WeekCount], current: Week) {
  live tallest = max(1, weeks.map(week => week.count).max() else 0)

  <ol class="forecast screen-only" aria-label="The weeks ahead">
    for week in weeks {
      amount = if week.is_closed { "closed" } else { words.bouquets(week.count) }
      <li>
        <a
          href="/week?of={week.date}"
          aria-label="{words.day(week.date)}: {amount}"
          aria-current={if week.week == current { "page" }}
        >
          if week.is_closed {
            <span class="amount closed">"Closed"</span>
          } else {
            <span class="amount">"{week.count}"</span>
            <span class="bar" style.height="{2 + 100 * week.count / @tallest}px"></span>
          }
          <small>{words.day(week.date)}</small>
        </a>
      </li>
    }
  </ol>
}
