// Refuses a change that comes too late or too early, and tells the person which date is in the way.
import calls { CallError }
import time { Date }
import zone
import ./calendar { Calendar, Span, Week }

// A limit stops a mistyped year from saving thousands of weeks.
const years_ahead = 5

pub fn day_text(date: Date) -> Text { zone.format("%B %-d", date.start_of_day()) }

fn too_far() -> CallError {
  calls.invalid("That's more than {years_ahead} years away. Check the year.")
}

pub fn check_not_past(today: Calendar, week: Week) {
  if week < today.upcoming_week() {
    fail calls.invalid("{day_text(today.delivery_date(week))} has already passed.")
  }
}

// Refuses weeks whose delivery day has passed, or is years away.
pub fn check_upcoming(today: Calendar, span: Span) {
  check_not_past(today, span.first)
  if span.last > today.upcoming_week() + 52 * years_ahead { fail too_far() }
}

// The same for dates that someone has typed.
pub fn check_dates(today: Calendar, from: Date, through: Date) {
  if from < today.date() {
    fail calls.invalid("{day_text(from)}, {from.year} has already passed.")
  }

  if through.year > today.date().year + years_ahead { fail too_far() }
}

pub fn check_begun(today: Calendar, week: Week) {
  if week > today.this_week() {
    fail calls.invalid(
      "The bouquets for {day_text(today.delivery_date(week))} can't be marked until that week."
    )
  }
}

// Refuses a new calendar that would move this week's delivery day into the past, or out of it.
pub fn check_same_side(was: Calendar, today: Calendar, week: Week) {
  had_passed = week < was.upcoming_week()
  if had_passed == (week < today.upcoming_week()) { return }
  bouquets: Text = "the bouquets for {day_text(was.delivery_date(week))}"
  harm: Text = if had_passed {
    "make {bouquets} due again"
  } else {
    "move {bouquets} to a day that has passed"
  }

  fail calls.invalid("That would {harm}. Save it once they're marked delivered or missed.")
}
