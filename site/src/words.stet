// How the screens put things, so that they all agree.
import locale
import time { Date }
import zone { LocalTime }
import ../../src/calendar { DatedSpan, Timetable, Weekday }
import ../../src/run { Rhythm }

pub fn bouquets(count: Int) -> Text { count.with_noun("bouquet", "bouquets") }

// This and `long_day` leave out the year, so use them only where the screen makes it plain.
pub fn day(date: Date) -> Text { locale.date(date, :month_and_day) }

pub fn long_day(date: Date) -> Text { "{locale.date(date, :weekday)}, {day(date)}" }

pub fn day_range(from: Date, through: Date) -> Text {
  if from == through { day(from) } else { "{day(from)} – {day(through)}" }
}

pub fn changed_day(date: Date) -> Text { "Changed to {locale.date(date, :weekday)}" }

pub fn date_or_dash(date: Date?) -> Text { date.map(it => locale.date(it)) else "–" }

pub fn days(weeks: DatedSpan) -> Text { date_range(weeks.from, weeks.through) }

pub fn date_range(from: Date, through: Date) -> Text {
  if from == through { locale.date(from) } else { "{locale.date(from)} – {locale.date(through)}" }
}

pub fn cutoff(at: LocalTime) -> Text { "{long_day(at.date)} at {locale.time(at.time)}" }

pub fn closure(reason: Str) -> Text {
  if reason.is_blank() { "Shop closed" } else { "Shop closed: {reason}" }
}

pub table rhythm(shown: Rhythm) -> Str {
  :weekly           => "Every week"
  :every_other_week => "Every other week"
}

pub table weekday(day: Weekday) -> Str {
  :monday    => "Monday"
  :tuesday   => "Tuesday"
  :wednesday => "Wednesday"
  :thursday  => "Thursday"
  :friday    => "Friday"
  :saturday  => "Saturday"
  :sunday    => "Sunday"
}

pub fn round(delivery_day: Weekday) -> Text { "{weekday(delivery_day)}s" }

pub fn hour(of_day: time.Hour) -> Text {
  locale.time(time.TimeOfDay { hour: of_day, minute: 0, second: 0, ms: 0 })
}

pub fn timetable(shown: Timetable) -> Text {
  cutoff = "{weekday(shown.cutoff_day)} at {hour(shown.cutoff_hour)}"
  "Flowers go out on {round(shown.delivery_day)}. Changes close on {cutoff}."
}
