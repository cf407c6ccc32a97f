// Refuses a change that comes too late or too early, and tells the person which date is in the way.
import calls { CallError }
import time { Date }
import zone
import ./calendar { Calendar, Span, Week }

// A limit stops a mistyped year from saving thousands of weeks.
const years_ahead = 5

pub fn day_text(date: Date) -> Text { zone.format("%B %-d", date.start_of_day()) }

fn too_far() -> CallError {
  calls.invalid("That's more than {years_ahead} years away. Check the year.")
}

pub fn already_passed(date: Date) -> CallError {
  calls.invalid("{day_text(date)} has already passed.")
}

pub fn past_cutoff(date: Date) -> CallError {
  calls.invalid(
    "The cutoff for {day_text(date)} has passed, so only the shop can change that week."
  )
}

pub fn check_not_past(calendar: Calendar, week: Week) {
  if week < calendar.upcoming_week() { fail already_passed(calendar.delivery_date(week)) }
}

// Refuses weeks whose delivery day has passed, or is years away.
pub fn check_upcoming(calendar: Calendar, span: Span) {
  check_not_past(calendar, span.first)
  if span.last > calendar.upcoming_week() + 52 * years_ahead { fail too_far() }
}

// The same for dates that someone has typed.
pub fn check_dates(calendar: Calendar, from: Date, through: Date) {
  if from < calendar.today() {
    fail calls.invalid("{day_text(from)}, {from.year} has already passed.")
  }

  if through.year > calendar.today().year + years_ahead { fail too_far() }
}

pub fn check_begun(calendar: Calendar, week: Week) {
  if week > calendar.this_week() {
    fail calls.invalid(
      "The bouquets for {day_text(calendar.delivery_date(week))} can't be marked until that week."
    )
  }
}

// Refuses a new calendar that would move this week's delivery day into the past, or out of it.
pub fn check_same_side(old_calendar: Calendar, calendar: Calendar, week: Week) {
  had_passed = week < old_calendar.upcoming_week()
  if had_passed == (week < calendar.upcoming_week()) { return }
  bouquets: Text = "the bouquets for {day_text(old_calendar.delivery_date(week))}"
  harm: Text = if had_passed {
    "make {bouquets} due again"
  } else {
    "move {bouquets} to a day that has passed"
  }

  fail calls.invalid("That would {harm}. Save it once they're marked delivered or missed.")
}
