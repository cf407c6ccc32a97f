// A model of the shop, written from README.md and NOTES.md: a paper diary, in which each bouquet
// has its week written down, and is crossed out and written in again when it moves. It calls none
// of the server's code. Weeks and days are counted from Monday, March 1, 2027.
import time { Date }
import ./calendar { Timetable, Weekday }
import ./helpers { date, date_of }

pub table Place | zone: Str {
  greenwich     | "UTC"
  los_angeles   | "America/Los_Angeles"
  kathmandu     | "Asia/Kathmandu"
  auckland      | "Pacific/Auckland"
}

fn utc(day: Str, hour: Int) -> Moment { date(day).start_of_day() + hour * 1h }

// This holds until March 2028.
fn Place.offset(self, now: Moment) -> Duration {
  match self {
    :greenwich => 0s
    :los_angeles => if utc("2027-03-14", 10) <= now < utc("2027-11-07", 9) { -7h } else { -8h }
    :kathmandu => 5h + 45m
    :auckland => if utc("2027-04-03", 14) <= now < utc("2027-09-25", 14) { 12h } else { 13h }
  }
}

// A trip, with the weeks that were resumed after it was written down.
pub data Absence { first_day: Int, last_day: Int, resumed: Set<Int> = Set() }

// One subscription's page. `due` has the weeks of the bouquets that aren't marked, in order.
pub data Card {
  bought: Int = 0,
  first: Int,
  weeks_apart: Int,
  usual_rounds: List<Int>,              // By week.
  other_rounds: Map<Int, Int> = Map(),  // For the weeks whose day was changed.
  due: List<Int> = [],
  delivered: Map<Int, Date> = Map(),
  missed: Map<Int, Date> = Map(),
  paused: Set<Int> = Set(),
  on_their_own: Set<Int> = Set(),  // The paused weeks that don't depend on a trip.
  absences: List<Absence> = [],
  set_aside: Set<Int> = Set(),  // Turns whose cutoff had passed when a bouquet was written in.
}

pub data Diary {
  now: Moment,
  place: Place,
  timetables: List<Timetable>,  // By round.
  not_offered: Set<Int> = Set(),
  closures: Set<(Int, Int)> = Set(),  // Each has a round and a week.
  closed_to_new_rounds: Set<Int> = Set(),
  cards: List<Card> = [],
  // The rounds that were over when the settings last changed.
  in_ink: Map<(Int, Int), Date> = Map(),
}

// ## The clock

// A season stays within these weeks.
pub const all_weeks: List<Int> = List.filled_by(100, i => i)

// By the shop's clock.
pub fn Diary.minute(self) -> Int {
  (@now + @place.offset(@now) - utc("2027-03-01", 0)).ms() / 60_000
}

pub fn Diary.today(self) -> Int { @minute() / (24 * 60) }

pub fn Diary.rounds(self) -> List<Int> { List.filled_by(@timetables.size, i => i) }

pub fn Diary.delivery_day(self, round: Int, week: Int) -> Int {
  last_on(@timetables[round].delivery_day, 7 * week + 6)
}

pub fn Diary.date_of_round(self, round: Int, week: Int) -> Date {
  @in_ink.get((round, week)) else date_of(@delivery_day(round, week))
}

pub fn Diary.cutoff_of_round(self, round: Int, week: Int) -> Int {
  timetable = @timetables[round]
  (last_on(timetable.cutoff_day, @delivery_day(round, week)) * 24 + timetable.cutoff_hour) * 60
}

fn last_on(weekday: Weekday, latest: Int) -> Int {
  var day = latest
  while Weekday.all[day.floor_mod(7)] != weekday { day -= 1 }

  day
}

pub fn Diary.is_over(self, round: Int, week: Int) -> Bool { @delivery_day(round, week) < @today() }

// ## One subscription's weeks

pub fn Diary.round_of(self, at: Int, week: Int) -> Int {
  @cards[at].other_rounds.get(week) else @cards[at].usual_rounds[max(week, 0)]
}

fn Diary.day_of(self, at: Int, week: Int) -> Int { @delivery_day(@round_of(at, week), week) }

pub fn Diary.date_of_week(self, at: Int, week: Int) -> Date {
  @date_of_round(@round_of(at, week), week)
}

pub fn Diary.cutoff_minute(self, at: Int, week: Int) -> Int {
  min(
    @cutoff_of_round(@round_of(at, week), week),
    @cutoff_of_round(@round_of(at, week + 1), week + 1),
  )
}

pub fn Diary.has_passed(self, at: Int, week: Int) -> Bool { @is_over(@round_of(at, week), week) }

pub fn Diary.is_locked(self, at: Int, week: Int) -> Bool { @cutoff_minute(at, week) <= @minute() }

pub fn Diary.is_closed(self, at: Int, week: Int) -> Bool {
  @closures.has((@round_of(at, week), week))
}

// ## Moving bouquets

pub fn Card.has_turn(self, week: Int) -> Bool {
  week >= @first and (week - @first) % @weeks_apart == 0
}

pub fn Card.has_bouquet(self, week: Int) -> Bool { @due.has(week) or @delivered.has(week) }

fn Diary.is_free(self, at: Int, week: Int) -> Bool {
  card = @cards[at]
  card.has_turn(week)
    and not (@is_closed(at, week) or card.paused.has(week) or card.set_aside.has(week))
    and not (card.due.has(week) or card.delivered.has(week) or card.missed.has(week))
}

// Writes a bouquet in at the end of the run.
fn Diary.write_in(edit self, at: Int) {
  var week = @cards[at].due.last() else @cards[at].first
  while not @is_free(at, week) { week += 1 }

  @cards[at].due.push(week)
}

fn Diary.set_aside_locked_turns(edit self, at: Int) {
  var week = @cards[at].first
  while @is_locked(at, week) {
    if @is_free(at, week) { @cards[at].set_aside.add(week) }
    week += 1
  }
}

fn Diary.move_to_end(edit self, at: Int, week: Int) {
  place = @cards[at].due.find(week) else return
  @write_in(at)
  _ = @cards[at].due.remove(place)
}

// Moves the run's last bouquet up to this week, if it can go there.
fn Diary.bring_back(edit self, at: Int, week: Int) {
  if not @is_free(at, week) { return }
  edit due = @cards[at].due
  due.push(week)
  due.sort()
  _ = due.pop()
}

// Goes through the coming weeks after a change. A trip takes each that it had left alone, if it's
// now free or open, unless that had a bouquet already.
fn Diary.hand_over_to_trips(edit self, at: Int, had: [Int], from: Int = 0) {
  for week in all_weeks.filter(
    it => it >= from and not @has_passed(at, it) and @is_absent(at, it)
  ) {
    card = copy @cards[at]
    if had.has(week) or card.delivered.has(week) or card.missed.has(week) { continue }
    if card.due.has(week) or @is_free(at, week) or not @is_locked(at, week) { @skip(at, week) }
  }
}

// ## Changes
// Each returns whether the shop allows it. If not, the caller throws the diary's copy away.

pub fn Diary.sell(edit self, bouquets: Int, weeks_apart: Int, first: Int, round: Int) -> Bool {
  at = @cards.size
  @cards.push(Card { bought: bouquets, first, weeks_apart, usual_rounds: List.filled(200, round) })
  for _ in 0..bouquets { @write_in(at) }

  not @has_passed(at, first)
}

fn Diary.may_move(self, at: Int, weeks: [Int], is_florist: Bool) -> Bool {
  not weeks.any(week => if is_florist { @has_passed(at, week) } else { @is_locked(at, week) })
}

fn Diary.skip(edit self, at: Int, week: Int) {
  @cards[at].paused.add(week)
  @move_to_end(at, week)
}

fn Diary.stop_skipping(edit self, at: Int, week: Int) {
  @cards[at].paused.swap_remove(week)
  @bring_back(at, week)
}

pub fn Diary.pause(edit self, at: Int, weeks: [Int], is_florist: Bool) -> Bool {
  had = copy @cards[at].due
  @cards[at].on_their_own.extend(weeks)
  for week in weeks { @skip(at, week) }

  @hand_over_to_trips(at, had, from: weeks[0])

  @may_move(at, weeks, is_florist) and not weeks.any(week => @cards[at].delivered.has(week))
}

pub fn Diary.resume(edit self, at: Int, weeks: [Int], is_florist: Bool) -> Bool {
  for week in weeks {
    if not @cards[at].paused.has(week) { continue }
    for edit absence in @cards[at].absences { absence.resumed.add(week) }
    @cards[at].on_their_own.swap_remove(week)
    @stop_skipping(at, week)
  }

  @may_move(at, weeks, is_florist)
}

fn Diary.falls_in(self, at: Int, absence: Absence, week: Int) -> Bool {
  absence.first_day <= @day_of(at, week) <= absence.last_day and not absence.resumed.has(week)
}

pub fn Diary.is_absent(self, at: Int, week: Int) -> Bool {
  @cards[at].absences.any(it => @falls_in(at, it, week))
}

pub fn Diary.go_away(edit self, at: Int, first_day: Int, last_day: Int, is_florist: Bool) -> Bool {
  (absence, had) = (Absence { first_day, last_day }, copy @cards[at].due)
  @cards[at].absences.retain(it => (it.first_day, it.last_day) != (first_day, last_day))
  @cards[at].absences.push(absence)
  for week in all_weeks.filter(it => @falls_in(at, absence, it)) {
    if @may_move(at, [week], is_florist) {
      if @cards[at].delivered.has(week) { return false }
      @skip(at, week)
    } else if @cards[at].due.has(week) {
      return false
    }
  }

  if all_weeks.first_where(it => @falls_in(at, absence, it) and @may_move(at, [it], is_florist))
      is some(first) {
    @hand_over_to_trips(at, had, from: first)
  }

  first_day >= @today() and @cards[at].absences.count(it => it.last_day >= @today()) <= 20
}

pub fn Diary.stay_home(
  edit self,
  at: Int,
  first_day: Int,
  last_day: Int,
  is_florist: Bool,
) -> Bool {
  place = @cards[at].absences.find_where(it => (it.first_day, it.last_day) == (first_day, last_day))
    else return true
  absence = @cards[at].absences.remove(place)
  for week in @cards[at].paused.keys() {
    if not @falls_in(at, absence, week) or @is_absent(at, week) { continue }
    if not @may_move(at, [week], is_florist) { @cards[at].on_their_own.add(week) }
    if not @cards[at].on_their_own.has(week) { @stop_skipping(at, week) }
  }

  true
}

// Returns the rounds and weeks that a closure or a reopening is for, whether or not they're over.
fn Diary.named(self, weeks: [Int], rounds: List<Int>?) -> List<(Int, Int)> {
  weeks.flat_map(week => (rounds else @rounds()).map(round => (round, week)))
}

pub fn Diary.close(edit self, weeks: [Int], rounds: List<Int>?) -> Bool {
  was = copy self
  ahead = @named(weeks, rounds).filter(it => not @is_over(it.0, it.1))
  @closures.extend(ahead)
  if rounds is none {
    @closed_to_new_rounds.extend(weeks.filter(it => it >= @today() / 7))
  }

  for at, card in was.cards {
    for week in weeks.filter(it => @is_closed(at, it)) { @move_to_end(at, week) }

    @hand_over_to_trips(at, card.due)
  }

  not ahead.is_empty()
}

pub fn Diary.reopen(edit self, weeks: [Int], rounds: List<Int>?) -> Bool {
  (was, named) = (copy self, @named(weeks, rounds))
  ahead = named.filter(it => not @is_over(it.0, it.1))
  @closures.remove_all(Set.of(ahead))
  for week in weeks.filter(it => it >= @today() / 7) {
    if rounds is none or not @closures.any(it => it.1 == week) {
      @closed_to_new_rounds.swap_remove(week)
    }
  }

  for at, card in was.cards {
    for week in weeks { @bring_back(at, week) }

    @hand_over_to_trips(at, card.due)
  }

  reopened = named.filter(it => was.closures.has(it))
  not ahead.is_empty() and (reopened.is_empty() or reopened.any(it => ahead.has(it)))
}

pub fn Diary.deliver(edit self, at: Int, week: Int) -> Bool {
  if 7 * week > @today() { return false }
  place = @cards[at].due.find(week) else return @cards[at].delivered.has(week)
  _ = @cards[at].due.remove(place)
  day = @date_of_week(at, week)
  @cards[at].delivered[week] = day
  true
}

pub fn Diary.miss(edit self, at: Int, week: Int) -> Bool {
  if 7 * week > @today() { return false }
  if not @cards[at].due.has(week) { return @cards[at].missed.has(week) }
  @set_aside_locked_turns(at)
  @move_to_end(at, week)
  day = @date_of_week(at, week)
  @cards[at].missed[week] = day
  true
}

pub fn Diary.undo_delivery(edit self, at: Int, week: Int) -> Bool {
  if not @cards[at].delivered.has(week) { return not @cards[at].missed.has(week) }
  had = copy @cards[at].due
  @set_aside_locked_turns(at)
  @write_in(at)
  _ = @cards[at].delivered.swap_remove(week)
  @bring_back(at, week)
  @hand_over_to_trips(at, had)
  true
}

pub fn Diary.undo_miss(edit self, at: Int, week: Int) -> Bool {
  if not @cards[at].missed.has(week) { return not @cards[at].delivered.has(week) }
  had = copy @cards[at].due
  @set_aside_locked_turns(at)
  @cards[at].missed.swap_remove(week)
  @bring_back(at, week)
  is_back = @cards[at].due.has(week)
  @hand_over_to_trips(at, had)
  is_back
}

pub fn Diary.renew(edit self, at: Int, bouquets: Int) -> Bool {
  @set_aside_locked_turns(at)
  for _ in 0..bouquets { @write_in(at) }

  @cards[at].bought += bouquets
  true
}

pub fn Diary.refund(edit self, at: Int, bouquets: Int) -> Bool {
  for _ in 0..bouquets {
    last = @cards[at].due.pop() else return false
    if @has_passed(at, last) { return false }
  }

  @cards[at].bought -= bouquets
  true
}

pub fn Diary.reschedule(edit self, at: Int, weeks_apart: Int, first: Int) -> Bool {
  was = copy @cards[at]
  @cards[at] = Card { ..was, first, weeks_apart, due: [], set_aside: Set() }
  for _ in was.due { @write_in(at) }
  @hand_over_to_trips(at, was.due)

  not @has_passed(at, first) and not was.due.any(week => @has_passed(at, week))
}

fn Diary.overdue(self, at: Int) -> Int { @cards[at].due.count(week => @has_passed(at, week)) }

// Goes over the trips for each coming week that has a new day.
fn Diary.go_over_absences(edit self, at: Int, was: Diary) {
  for week in all_weeks.filter(it => not @has_passed(at, it)) {
    if @cards[at].delivered.has(week) or @cards[at].missed.has(week) { continue }
    if @day_of(at, week) == was.day_of(at, week) { continue }
    if @is_absent(at, week) {
      @skip(at, week)
    } else if not @cards[at].on_their_own.has(week) {
      @stop_skipping(at, week)
    }
  }
}

fn Diary.give_back_open_turns(edit self, at: Int) {
  for week in @cards[at].set_aside.keys().filter(it => not @is_locked(at, it)) {
    @cards[at].set_aside.swap_remove(week)
    @bring_back(at, week)
  }
}

pub fn Diary.change_settings(edit self, place: Place, timetables: [Timetable]) -> Bool {
  was = copy self
  (@place, @timetables) = (place, timetables)
  if Set.of(timetables.map(it => it.delivery_day)).size < timetables.size { return false }
  @in_ink.clear()
  for round in was.rounds() {
    for week in all_weeks {
      if week < @today() / 7 or (was.is_over(round, week) and @is_over(round, week)) {
        @in_ink[(round, week)] = was.date_of_round(round, week)
      }
    }
  }

  for round in was.timetables.size..timetables.size {
    for week in was.closed_to_new_rounds { @closures.add((round, week)) }
  }

  for at, card in was.cards {
    if @overdue(at) != was.overdue(at) { return false }
    @go_over_absences(at, was)
    @give_back_open_turns(at)
    @hand_over_to_trips(at, card.due)
  }

  true
}

fn Diary.is_too_late_for(self, round: Int, week: Int, is_florist: Bool) -> Bool {
  if is_florist { @is_over(round, week) } else { @cutoff_of_round(round, week) <= @minute() }
}

pub fn Diary.switch_round(edit self, at: Int, round: Int, is_florist: Bool) -> Bool {
  (was, card) = (copy self, copy @cards[at])
  staying = all_weeks.filter(week => {
    @is_too_late_for(round, week, is_florist)
      or @is_too_late_for(@round_of(at, week), week, is_florist)
      or card.delivered.has(week)
      or card.missed.has(week)
  })

  for week in (staying.last() else -1) + 1..card.usual_rounds.size {
    @cards[at].usual_rounds[week] = round
    _ = @cards[at].other_rounds.swap_remove(week)
  }

  for week in all_weeks {
    if @is_closed(at, week) { @move_to_end(at, week) } else { @bring_back(at, week) }
  }

  @go_over_absences(at, was)
  if is_florist {
    @give_back_open_turns(at)
    @hand_over_to_trips(at, card.due)
  }

  is_florist or not @not_offered.has(round)
}

pub fn Diary.may_change_day(self, at: Int, week: Int, is_florist: Bool) -> Bool {
  @cards[at].due.has(week) and @may_move(at, [week], is_florist)
}

pub fn Diary.change_day(edit self, at: Int, week: Int, round: Int, is_florist: Bool) -> Bool {
  if not @may_change_day(at, week, is_florist) { return false }
  card = copy @cards[at]
  is_usual = round == card.usual_rounds[week]
  @cards[at].other_rounds[week] = round
  if is_usual { _ = @cards[at].other_rounds.swap_remove(week) }
  if is_florist { @hand_over_to_trips(at, card.due) }
  (is_florist or is_usual or not @not_offered.has(round))
    and not @is_too_late_for(round, week, is_florist)
    and not (@is_closed(at, week) or @is_absent(at, week))
}
