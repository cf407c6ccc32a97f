// The shop's weeks: the day on which each round's flowers go out, and when its cutoff passes.
import time { Date }
import zone { LocalTime }
import ./rota { Rota, RoundId, every_round }

// Weeks run from Monday to Sunday, and are counted from January 5, 1970. The limit keeps every
// week within the years that a Date can have.
pub type Week = Int where 0 <= it <= 400_000

const last_week: Week = 400_000

// The day number of week 0's Monday.
const first_monday = 4

// For claims. Day 0 is January 1, 1970, which was a Thursday in the week before week 0.
spec fn week_with(day: Int) -> Int { (day + 3).floor_div(7) - 1 }

spec fn weekday_of(day: Int) -> Weekday {
  match day.floor_mod(7) {
    0 => :thursday
    1 => :friday
    2 => :saturday
    3 => :sunday
    4 => :monday
    5 => :tuesday
    else => :wednesday
  }
}

pub fn week_of(date: Date) -> Week? { Week.of((date.day_number() - first_monday).floor_div(7)) }

// Some weeks in a row, including both ends.
pub data Span { first: Week, last: Week }
  where first <= last, "The last week can't be before the first."

pub fn Span.just(week: Week) -> Span { Span { first: week, last: week } }

pub fn Span.has(self, week: Int) -> Bool { @first <= week <= @last }

// A span with its first and last delivery days, for a screen.
pub data DatedSpan { span: Span, from: Date, through: Date }

// Gathers weeks into spans, in order. Two neighbors share one if they `belong_together`.
pub fn spans(weeks: [Week], belong_together: fn(Week, Week) -> Bool) -> List<Span> {
  var found = List<Span>()
  for week in weeks.sorted() {
    if found.last() is some(span) and span.last + 1 == week and belong_together(span.last, week) {
      found[found.size - 1] = Span { first: span.first, last: week }
    } else {
      found.push(Span.just(week))
    }
  }

  found
}

pub type Weekday = monday | tuesday | wednesday | thursday | friday | saturday | sunday

// A week's cutoff is on the last `cutoff_day` up to its delivery, which may be in the week before.
pub data Timetable {
  delivery_day: Weekday = :friday,
  cutoff_day: Weekday = :tuesday,
  cutoff_hour: time.Hour = 18,
}

// The number of a day that's well within the weeks that are counted.
pub type Day = Int where 14 <= it <= 2_700_000

// Flowers went out on this day in the weeks before `until`, unless an earlier entry has them.
pub data FormerDay { day: Weekday, until: Week }

// Each round's timetable and its past, with the day and the hour that the shop's own clock shows.
pub data Almanac {
  timetables: List<Timetable>,
  former_days: List<List<FormerDay>>,  // A round that was only just added has no entry.
  day: Day,
  hour: time.Hour,
}

pub fn Almanac.today(self) -> Date { Date.from_day_number(@day) }

pub fn Almanac.this_week(self) -> Week {
  claim result == week_with(@day)

  (@day - first_monday).floor_div(7)
}

pub fn Almanac.rounds(self) -> List<RoundId> {
  every_round.filter(round => round < @timetables.size)
}

pub fn Almanac.rounds_by_day(self, week: Week) -> List<RoundId> {
  claim every round: RoundId { result.has(round) == (round < @timetables.size) }
  claim every j in 0..result.size {
    every i in 0..j { result[i] != result[j] }
  }

  @rounds().sorted_by(round => @of_round(round).delivery_date(week).day_number())
}

pub fn Almanac.calendar(self, rota: Rota) -> Calendar { Calendar { almanac: self, rota } }

pub fn Almanac.of_round(self, round: RoundId) -> Calendar { @calendar(Rota { round }) }

// Dates the weeks from the first day of any round to the last.
pub fn Almanac.dated(self, span: Span) -> DatedSpan {
  (first, last) = (@rounds_by_day(span.first), @rounds_by_day(span.last))
  DatedSpan {
    span,
    from: @of_round(first[0]).delivery_date(span.first),
    through: @of_round(last[last.size - 1]).delivery_date(span.last),
  }
}

// Returns whether the round's day in this week is today or later. One that the shop has yet to add
// could be on any day.
pub fn Almanac.is_ahead(self, week: Week, round: RoundId) -> Bool {
  claim if round < @timetables.size { result == (@of_round(round).delivery_day(week) >= @day) }

  week >= if round < @timetables.size { @of_round(round).upcoming_week() } else { @this_week() }
}

// A round has the default timetable until it's added. `State.rules` keeps every run off it till
// then.
fn Almanac.timetable_of(self, round: RoundId) -> Timetable {
  @timetables.get(round) else Timetable {}
}

fn Almanac.former_days_of(self, round: RoundId) -> [FormerDay] {
  if round < @former_days.size { @former_days[round] } else { [] }
}

// Returns the former days that `next` needs when it replaces this almanac.
pub fn Almanac.former_days_for(self, next: Almanac) -> List<List<FormerDay>> {
  claim every rota: Rota {
    Almanac { ..next, former_days: result }.calendar(rota).keeps_the_past_of(@calendar(rota))
  }

  List.filled_by(@timetables.size, round => @former_days_of_round(round, next))
}

fn Almanac.former_days_of_round(self, round: RoundId, next: Almanac) -> List<FormerDay> {
  upcoming = @of_round(round).upcoming_week()
  until = max(next.this_week(), min(upcoming, next.of_round(round).upcoming_week()))

  // A week that was over may be due again, if its new day is still ahead.
  var kept =
    @former_days_of(round).map(it => FormerDay { ..it, until: min(it.until, min(until, upcoming)) })
  day = @timetable_of(round).delivery_day
  if next.timetable_of(round).delivery_day != day { kept.push(FormerDay { day, until }) }

  kept
}

// The weeks as one run has them. Each goes by the round that the run is then on.
pub data Calendar { almanac: Almanac, rota: Rota }

pub fn Calendar.today(self) -> Date { @almanac.today() }

pub fn Calendar.this_week(self) -> Week { @almanac.this_week() }

fn Calendar.timetable_in(self, week: Int) -> Timetable {
  @almanac.timetable_of(@rota.round_in(week))
}

// The first week whose delivery day is today or later.
pub fn Calendar.upcoming_week(self) -> Week {
  claim every week: Week { (week >= result) == (@delivery_day(week) >= @almanac.day) }

  @first_week_from(@almanac.day)
}

fn Calendar.first_week_from(self, day: Int) -> Int {
  week = (day - first_monday).floor_div(7)
  if @delivery_day(week) >= day { week } else { week + 1 }
}

pub fn Calendar.coming_weeks(self, count: Size) -> List<Week> {
  List.filled_by(count, ahead => Week(@upcoming_week() + ahead))
}

// The first week from which no cutoff has passed. A switch can leave a week's cutoff later than the
// next week's. It then closes with that one, since pausing it could push a bouquet there.
pub fn Calendar.first_open_week(self) -> Week {
  claim every week: Week {
    (week >= result) == (@is_before_cutoff(week) and @is_before_cutoff(week + 1))
  }

  // A week whose flowers have already gone out is never open.
  claim result >= @upcoming_week()
  claim never panics

  week = @this_week()
  if not @is_before_cutoff(week + 1) { return week + 2 }
  if @is_before_cutoff(week) { week } else { week + 1 }
}

// This goes by the round's own cutoff for the week.
pub fn Calendar.is_before_cutoff(self, week: Int) -> Bool {
  (day, hour) = @cutoff(week)
  @almanac.day < day or (@almanac.day == day and @almanac.hour < hour)
}

pub fn Calendar.delivery_date(self, week: Week) -> Date {
  claim week_with(result.day_number()) == week

  // A former day never dates a bouquet that's still to come.
  claim if week >= @upcoming_week() { result.day_number() == @delivery_day(week) }

  day = @delivery_day(week)
  former_days = @almanac.former_days_of(@rota.round_in(week))
  if day < @almanac.day and former_days.first_where(it => week < it.until) is some(former) {
    return Date.from_day_number(day_in(week, former.day))
  }

  Date.from_day_number(day)
}

// Returns whether new settings or a switch have given the week another delivery day.
pub fn Calendar.has_moved(self, week: Week, old_calendar: Calendar) -> Bool {
  @delivery_day(week) != old_calendar.delivery_day(week)
}

// Each week before the current one keeps its date, and so does that if its day has passed by both.
pub spec fn Calendar.keeps_the_past_of(self, old_calendar: Calendar) -> Bool {
  every week: Week {
    has_passed = old_calendar.delivery_day(week) < old_calendar.almanac.day
      and @delivery_day(week) < @almanac.day
    had_round = old_calendar.rota.round_in(week) < old_calendar.almanac.timetables.size
    if had_round and (week < week_with(@almanac.day) or has_passed) {
      @delivery_date(week) == old_calendar.delivery_date(week)
    }
  }
}

// Returns the week's cutoff by the shop's clock, or none if it has passed.
pub fn Calendar.coming_cutoff(self, week: Week) -> LocalTime? {
  if week < @first_open_week() { return none }
  (day, hour) = min(@cutoff(week), @cutoff(week + 1))
  LocalTime {
    date: Date.from_day_number(day),
    time: time.TimeOfDay { hour, minute: 0, second: 0, ms: 0 },
  }
}

fn Calendar.cutoff(self, week: Int) -> (Int, time.Hour) {
  (@cutoff_day(week), @timetable_in(week).cutoff_hour)
}

pub fn Calendar.dated(self, span: Span) -> DatedSpan {
  DatedSpan { span, from: @delivery_date(span.first), through: @delivery_date(span.last) }
}

fn Calendar.delivery_day(self, week: Int) -> Int {
  claim week_with(result) == week and weekday_of(result) == @timetable_in(week).delivery_day

  day_in(week, @timetable_in(week).delivery_day)
}

fn day_in(week: Int, weekday: Weekday) -> Int { first_monday + 7 * week + Int(weekday) }

fn Calendar.cutoff_day(self, week: Int) -> Int {
  claim weekday_of(result) == @timetable_in(week).cutoff_day
  claim @delivery_day(week) - 7 < result <= @delivery_day(week)

  timetable = @timetable_in(week)
  days_of_notice = (Int(timetable.delivery_day) - Int(timetable.cutoff_day)).floor_mod(7)
  @delivery_day(week) - days_of_notice
}

pub fn Calendar.delivers_between(self, week: Week, from: Date, through: Date) -> Bool {
  claim if week >= @upcoming_week() {
    result == (from.day_number() <= @delivery_date(week).day_number() <= through.day_number())
  }

  from.day_number() <= @delivery_day(week) <= through.day_number()
}

// Returns the weeks whose delivery day is from one date through the other, if there are any.
pub fn Calendar.weeks_delivering(self, from: Date, through: Date) -> Span? {
  claim every week: Week {
    (result is some(span) and span.has(week)) == @delivers_between(week, from, through)
  }

  first = try Week.of(max(@first_week_from(from.day_number()), 0))
  last = try Week.of(min(@first_week_from(through.day_number() + 1) - 1, last_week))
  if first <= last { Span { first, last } } else { none }
}
