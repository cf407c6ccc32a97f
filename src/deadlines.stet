// Refuses a change that comes too late or too early, and tells the person which date is in the way.
import calls
import time { Date }
import zone
import ./calendar { Calendar, Span, Week }

// A limit stops a mistyped year from saving thousands of weeks.
const years_ahead = 5

pub fn day_text(date: Date) -> Text { zone.format("%B %-d", date.start_of_day()) }

// Refuses weeks whose delivery day has passed, or is years away.
pub fn check_upcoming(today: Calendar, span: Span) {
  claim if succeeds { span.first >= today.upcoming_week() }

  if span.first < today.upcoming_week() {
    fail calls.invalid("{day_text(today.delivery_date(span.first))} has already passed.")
  }

  if span.last > today.upcoming_week() + 52 * years_ahead {
    fail calls.invalid("That's more than {years_ahead} years away. Check the year.")
  }
}
