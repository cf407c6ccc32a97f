// A model of the shop, written from NOTES.md: a paper diary, in which each bouquet has its week
// written down, and is crossed out and written in again when it moves. It calls none of the
// server's code. Weeks and days are counted from Monday, March 1, 2027.
import time { Date }
import ./calendar { Timetable, Weekday, date }

pub table Place | zone: Str {
  greenwich     | "UTC"
  los_angeles   | "America/Los_Angeles"
  kathmandu     | "Asia/Kathmandu"
  auckland      | "Pacific/Auckland"
}

fn utc(day: Str, hour: Int) -> Moment { date(day).start_of_day() + hour * 1h }

// This holds until March 2028.
fn Place.offset(self, now: Moment) -> Duration {
  match self {
    :greenwich => 0s
    :los_angeles => if utc("2027-03-14", 10) <= now < utc("2027-11-07", 9) { -7h } else { -8h }
    :kathmandu => 5h + 45m
    :auckland => if utc("2027-04-03", 14) <= now < utc("2027-09-25", 14) { 12h } else { 13h }
  }
}

// A trip, with the weeks that were resumed after it was written down.
pub data Absence { first_day: Int, last_day: Int, resumed: Set<Int> = Set() }

// One subscription's page. `due` has the weeks of the bouquets that aren't marked, in order.
pub data Card {
  bought: Int = 0,
  first: Int,
  weeks_apart: Int,
  due: List<Int> = [],
  delivered: Map<Int, Date> = Map(),
  missed: Map<Int, Date> = Map(),
  paused: Set<Int> = Set(),
  on_their_own: Set<Int> = Set(),  // The paused weeks that don't depend on a trip.
  absences: List<Absence> = [],
  too_late: Set<Int> = Set(),  // Turns whose cutoff had passed when a bouquet was written in.
}

pub data Diary {
  now: Moment,
  place: Place,
  timetable: Timetable,
  closed: Set<Int> = Set(),
  cards: List<Card> = [],
  in_ink: Map<Int, Date> = Map(),  // The weeks that were over when the settings last changed.
}

// ## The clock

// A season stays within these weeks.
pub const all_weeks: List<Int> = List.filled_by(100, i => i)

pub fn date_of(day: Int) -> Date { date("2027-03-01").plus_days(day) else panic("it's near") }

// By the shop's clock.
pub fn Diary.minute(self) -> Int {
  (@now + @place.offset(@now) - utc("2027-03-01", 0)).ms() / 60_000
}

pub fn Diary.today(self) -> Int { @minute() / (24 * 60) }

pub fn Diary.delivery_day(self, week: Int) -> Int { last_on(@timetable.delivery_day, 7 * week + 6) }

pub fn Diary.date_of_week(self, week: Int) -> Date {
  @in_ink.get(week) else date_of(@delivery_day(week))
}

pub fn Diary.cutoff_minute(self, week: Int) -> Int {
  (last_on(@timetable.cutoff_day, @delivery_day(week)) * 24 + @timetable.cutoff_hour) * 60
}

fn last_on(weekday: Weekday, latest: Int) -> Int {
  var day = latest
  while Weekday.all[day.floor_mod(7)] != weekday { day -= 1 }

  day
}

pub fn Diary.has_passed(self, week: Int) -> Bool { @delivery_day(week) < @today() }

pub fn Diary.is_locked(self, week: Int) -> Bool { @cutoff_minute(week) <= @minute() }

// ## Moving bouquets

pub fn Card.has_turn(self, week: Int) -> Bool {
  week >= @first and (week - @first) % @weeks_apart == 0
}

fn Diary.is_free(self, at: Int, week: Int) -> Bool {
  card = @cards[at]
  card.has_turn(week)
    and not (@closed.has(week) or card.paused.has(week) or card.too_late.has(week))
    and not (card.due.has(week) or card.delivered.has(week) or card.missed.has(week))
}

// Writes a bouquet in at the end of the run.
fn Diary.write_in(edit self, at: Int) {
  var week = @cards[at].due.last() else @cards[at].first
  while not @is_free(at, week) { week += 1 }

  @cards[at].due.push(week)
}

fn Diary.rule_out_locked_turns(edit self, at: Int) {
  var week = @cards[at].first
  while @is_locked(week) {
    if @is_free(at, week) { @cards[at].too_late.add(week) }
    week += 1
  }
}

fn Diary.move_to_end(edit self, at: Int, week: Int) {
  place = @cards[at].due.find(week) else return
  @write_in(at)
  _ = @cards[at].due.remove(place)
}

// Moves the run's last bouquet up to this week, if it can go there.
fn Diary.bring_back(edit self, at: Int, week: Int) {
  if not @is_free(at, week) { return }
  edit due = @cards[at].due
  due.push(week)
  due.sort()
  _ = due.pop()
}

// Goes through the coming weeks after a florist's change. A trip takes each that it had left alone,
// if it's now free or open, unless that had a bouquet already.
fn Diary.hand_over_to_trips(edit self, at: Int, had: [Int]) {
  for week in all_weeks.filter(it => not @has_passed(it) and @is_absent(at, it)) {
    card = copy @cards[at]
    if had.has(week) or card.delivered.has(week) or card.missed.has(week) { continue }
    if card.due.has(week) or @is_free(at, week) or not @is_locked(week) { @skip(at, week) }
  }
}

// ## Changes
// Each returns whether the shop allows it. If not, the caller throws the diary's copy away.

pub fn Diary.sell(edit self, bouquets: Int, weeks_apart: Int, first: Int) -> Bool {
  @cards.push(Card { bought: bouquets, first, weeks_apart })
  for _ in 0..bouquets { @write_in(@cards.size - 1) }

  not @has_passed(first)
}

fn Diary.may_move(self, weeks: [Int], is_florist: Bool) -> Bool {
  not weeks.any(week => if is_florist { @has_passed(week) } else { @is_locked(week) })
}

fn Diary.skip(edit self, at: Int, week: Int) {
  @cards[at].paused.add(week)
  @move_to_end(at, week)
}

fn Diary.stop_skipping(edit self, at: Int, week: Int) {
  @cards[at].paused.swap_remove(week)
  @bring_back(at, week)
}

pub fn Diary.pause(edit self, at: Int, weeks: [Int], is_florist: Bool) -> Bool {
  @cards[at].on_their_own.extend(weeks)
  for week in weeks { @skip(at, week) }

  @may_move(weeks, is_florist) and not weeks.any(week => @cards[at].delivered.has(week))
}

pub fn Diary.resume(edit self, at: Int, weeks: [Int], is_florist: Bool) -> Bool {
  for week in weeks {
    if not @cards[at].paused.has(week) { continue }
    for edit absence in @cards[at].absences { absence.resumed.add(week) }
    @cards[at].on_their_own.swap_remove(week)
    @stop_skipping(at, week)
  }

  @may_move(weeks, is_florist)
}

fn Diary.falls_in(self, absence: Absence, week: Int) -> Bool {
  absence.first_day <= @delivery_day(week) <= absence.last_day and not absence.resumed.has(week)
}

fn Diary.is_absent(self, at: Int, week: Int) -> Bool {
  @cards[at].absences.any(it => @falls_in(it, week))
}

pub fn Diary.go_away(edit self, at: Int, first_day: Int, last_day: Int, is_florist: Bool) -> Bool {
  absence = Absence { first_day, last_day }
  @cards[at].absences.retain(it => (it.first_day, it.last_day) != (first_day, last_day))
  @cards[at].absences.push(absence)
  for week in all_weeks.filter(it => @falls_in(absence, it)) {
    if @may_move([week], is_florist) {
      if @cards[at].delivered.has(week) { return false }
      @skip(at, week)
    } else if @cards[at].due.has(week) {
      return false
    }
  }

  first_day >= @today()
}

pub fn Diary.stay_home(
  edit self,
  at: Int,
  first_day: Int,
  last_day: Int,
  is_florist: Bool,
) -> Bool {
  place = @cards[at].absences.find_where(it => (it.first_day, it.last_day) == (first_day, last_day))
    else return true
  absence = @cards[at].absences.remove(place)
  for week in @cards[at].paused.keys() {
    if not @falls_in(absence, week) or @is_absent(at, week) { continue }
    if not @may_move([week], is_florist) { @cards[at].on_their_own.add(week) }
    if not @cards[at].on_their_own.has(week) { @stop_skipping(at, week) }
  }

  true
}

pub fn Diary.close(edit self, weeks: [Int]) -> Bool {
  (was, ahead) = (copy self, weeks.filter(it => not @has_passed(it)))
  @closed.extend(ahead)
  for week in ahead {
    for at in 0..@cards.size { @move_to_end(at, week) }
  }

  for at, card in was.cards { @hand_over_to_trips(at, card.due) }

  not ahead.is_empty()
}

pub fn Diary.reopen(edit self, weeks: [Int]) -> Bool {
  (was, ahead) = (copy self, weeks.filter(it => not @has_passed(it)))
  for week in ahead {
    @closed.swap_remove(week)
    for at in 0..@cards.size { @bring_back(at, week) }
  }

  for at, card in was.cards { @hand_over_to_trips(at, card.due) }

  closed = weeks.filter(it => was.closed.has(it))
  not ahead.is_empty() and (closed.is_empty() or closed.any(it => ahead.has(it)))
}

pub fn Diary.deliver(edit self, at: Int, week: Int) -> Bool {
  if 7 * week > @today() { return false }
  place = @cards[at].due.find(week) else return @cards[at].delivered.has(week)
  _ = @cards[at].due.remove(place)
  day = @date_of_week(week)
  @cards[at].delivered[week] = day
  true
}

pub fn Diary.miss(edit self, at: Int, week: Int) -> Bool {
  if 7 * week > @today() { return false }
  if not @cards[at].due.has(week) { return @cards[at].missed.has(week) }
  @rule_out_locked_turns(at)
  @move_to_end(at, week)
  day = @date_of_week(week)
  @cards[at].missed[week] = day
  true
}

pub fn Diary.undo_delivery(edit self, at: Int, week: Int) -> Bool {
  if not @cards[at].delivered.has(week) { return not @cards[at].missed.has(week) }
  had = copy @cards[at].due
  @rule_out_locked_turns(at)
  @write_in(at)
  _ = @cards[at].delivered.swap_remove(week)
  @bring_back(at, week)
  @hand_over_to_trips(at, had)
  true
}

pub fn Diary.undo_miss(edit self, at: Int, week: Int) -> Bool {
  if not @cards[at].missed.has(week) { return not @cards[at].delivered.has(week) }
  had = copy @cards[at].due
  @rule_out_locked_turns(at)
  @cards[at].missed.swap_remove(week)
  @bring_back(at, week)
  is_back = @cards[at].due.has(week)
  @hand_over_to_trips(at, had)
  is_back
}

pub fn Diary.renew(edit self, at: Int, bouquets: Int) -> Bool {
  @rule_out_locked_turns(at)
  for _ in 0..bouquets { @write_in(at) }

  @cards[at].bought += bouquets
  true
}

pub fn Diary.refund(edit self, at: Int, bouquets: Int) -> Bool {
  for _ in 0..bouquets { _ = @cards[at].due.pop() else return false }

  @cards[at].bought -= bouquets
  true
}

pub fn Diary.reschedule(edit self, at: Int, weeks_apart: Int, first: Int) -> Bool {
  was = copy @cards[at]
  @cards[at] = Card { ..was, first, weeks_apart, due: [], too_late: Set() }
  for _ in was.due { @write_in(at) }
  @hand_over_to_trips(at, was.due)

  not @has_passed(first) and not was.due.any(week => @has_passed(week))
}

fn Diary.overdue(self) -> Int {
  @cards.sum(card => card.due.count(week => @has_passed(week)))
}

fn Diary.go_over_absences(edit self, at: Int) {
  for week in all_weeks.filter(it => not @has_passed(it)) {
    if @cards[at].delivered.has(week) or @cards[at].missed.has(week) { continue }
    if @is_absent(at, week) {
      @skip(at, week)
    } else if not @cards[at].on_their_own.has(week) {
      @stop_skipping(at, week)
    }
  }
}

pub fn Diary.change_settings(edit self, place: Place, timetable: Timetable) -> Bool {
  was = copy self
  (@place, @timetable) = (place, timetable)
  if @overdue() != was.overdue() { return false }
  over = all_weeks.filter(it => it < @today() / 7 or (was.has_passed(it) and @has_passed(it)))
  @in_ink = Map.of(over, week => (week, was.date_of_week(week)))
  for at in 0..@cards.size {
    if timetable.delivery_day != was.timetable.delivery_day { @go_over_absences(at) }
    reopened = @cards[at].too_late.keys().filter(week => not @is_locked(week))
    for week in reopened {
      @cards[at].too_late.swap_remove(week)
      @bring_back(at, week)
    }

    @hand_over_to_trips(at, was.cards[at].due)
  }

  true
}
