// A run of prepaid bouquets, and the weeks in which they come.
//
// The schedule is never saved. A run records what was bought and which weeks are spoken for, and
// its dates are laid out afresh from that. So there's nothing to push along when a week is paused
// or closed, and a week that's both can't be counted twice.
import time { Date }
import server/store
import ./calendar { Calendar, Span, Week }
import ./rota { Rota }
import ./run_proofs { dates_stay, no_more_than, earlier_weeks_are_spared, refunds_shorten }
import ./trips { Trips }

pub type Rhythm = weekly | every_other_week

pub table Rhythm.weeks_apart(self) -> Int {
  :weekly           => 1
  :every_other_week => 2
}

pub data Run {
  bought: Size,
  rhythm: Rhythm,
  first_week: Week,                    // The rhythm counts from here.
  delivered: Map<Week, Date> = Map(),  // These keep their dates if the delivery day is changed.
  paused: Set<Week> = Set(),           // These were paused on their own, whatever day they fall on.
  missed: Set<Week> = Set(),
  missed_on: Map<Week, Date> = Map(),  // Only for those whose week has since had a new date.
  set_aside: Set<Week> = Set(),        // These went by while the run had no bouquet to send.
  trips: Trips = Trips {},
  away: Set<Week> = Set(),  // These are paused by a trip. ./trips works out which.
  rota: Rota = Rota {},
} where delivered.size <= bought

// Shops have saved that field under its earlier name.
pub Run is store.Row { set_aside as "idle" }

pub fn Run.remaining(self) -> Size { @bought - @delivered.size }

pub fn Run.is_in_rhythm(self, week: Week) -> Bool {
  week >= @first_week and (@rhythm is :weekly or (week - @first_week) % 2 == 0)
}

pub fn Run.is_paused(self, week: Week) -> Bool { @paused.has(week) or @away.has(week) }

pub fn Run.is_free(self, closed: Set<Week>, week: Week) -> Bool {
  not (closed.has(week)
    or @is_paused(week)
    or @delivered.has(week)
    or @missed.has(week)
    or @set_aside.has(week))
}

// What a schedule is: the free weeks of the run's rhythm, in order and with none passed over, until
// its bouquets are used up.
pub spec fn Run.is_schedule(self, closed: Set<Week>, weeks: [Week]) -> Bool {
  weeks.size == @remaining()
    and (every j in 0..weeks.size {
      every i in 0..j { weeks[i] < weeks[j] }
    })
    and (every week in weeks { @can_take(closed, week) })
    and (every week: Week {
      if weeks.size > 0 and week <= weeks[weeks.size - 1] and @can_take(closed, week) {
        weeks.has(week)
      }
    })
}

pub spec fn Run.can_take(self, closed: Set<Week>, week: Week) -> Bool {
  week >= @first_week
    and (@rhythm is :weekly or (week - @first_week) % 2 == 0)
    and not closed.has(week)
    and not @paused.has(week)
    and not @away.has(week)
    and not @delivered.has(week)
    and not @missed.has(week)
    and not @set_aside.has(week)
}

// Returns the week of each bouquet that's still to come, in order.
pub fn Run.schedule(self, closed: Set<Week>) -> List<Week> {
  // Nobody loses a bouquet or gains one, however the pauses and the closures fall.
  claim @delivered.size + result.size == @bought

  // No flowers go to an empty house or come from a closed shop, and no week gets two bouquets.
  claim every week in result {
    not (@paused.has(week) or @away.has(week) or closed.has(week) or @delivered.has(week))
  }

  claim every j in 0..result.size {
    every i in 0..j { result[i] < result[j] }
  }

  claim @is_schedule(closed, result)

  var weeks = List<Week>(), next = @first_week
  while weeks.size < @remaining() {
    if @is_free(closed, next) { weeks.push(next) }
    next += @rhythm.weeks_apart()
  }

  weeks
}

// ## Pauses

pub fn Run.pause(edit self, span: Span) {
  claim every week: Week {
    @paused.has(week) == ((old @paused).has(week) or span.has(week))
  }

  claim every from: Week {
    if from <= span.first { (old self).differs_only_in_pauses(self, from) }
  }

  claim every closed: Set<Week> { @keeps_dates_before(span.first, old self, closed) } by {
    earlier_weeks_are_spared(old self, self, closed, span.first)
  }

  for week in span.first..=span.last { @paused.add(week) }
}

pub fn Run.resume(edit self, span: Span) {
  claim every week: Week {
    @paused.has(week) == ((old @paused).has(week) and not span.has(week))
      and @away.has(week) == ((old @away).has(week) and not span.has(week))
  }

  claim @notes_resumption(old self, span)

  claim every from: Week {
    if from <= span.first { (old self).differs_only_in_pauses(self, from) }
  }

  claim every closed: Set<Week> { @keeps_dates_before(span.first, old self, closed) } by {
    earlier_weeks_are_spared(old self, self, closed, span.first)
  }

  resumed = @paused.union(@away).filter(week => span.has(week))
  @trips.resume(resumed)
  @paused.remove_all(resumed)
  @away.remove_all(resumed)
}

// The run has the same trips, and each has taken note of just those of the weeks that were paused.
pub spec fn Run.notes_resumption(self, old_run: Run, span: Span) -> Bool {
  identical(@trips.entered, old_run.trips.entered) and every trip, _ in @trips.entered {
    every week: Week {
      @trips.is_resumed(week, trip)
        == (old_run.trips.is_resumed(week, trip) or (span.has(week) and old_run.is_paused(week)))
    }
  }
}

// Returns whether the two runs are the same, apart from their trips and which weeks are paused from
// this one on.
pub fn Run.differs_only_in_pauses(self, other: Run, from: Week) -> Bool {
  other == Run { ..self, paused: other.paused, trips: other.trips, away: other.away }
    and other.has_pauses_of(self, from)
    and @has_pauses_of(other, from)
}

fn Run.has_pauses_of(self, other: Run, until: Week) -> Bool {
  other.paused.all(week => week >= until or @is_paused(week))
    and other.away.all(week => week >= until or @is_paused(week))
}

// Each week before this one has a bouquet just if it had one.
pub spec fn Run.keeps_dates_before(self, first: Week, old_run: Run, closed: Set<Week>) -> Bool {
  @keeps_dates_across(first, old_run, closed, closed)
}

// The same across a switch, after which other weeks are closed.
pub spec fn Run.keeps_dates_across(
  self,
  first: Week,
  old_run: Run,
  old_closed: Set<Week>,
  closed: Set<Week>,
) -> Bool {
  if old_run.schedule(old_closed) returns old_schedule {
    if @schedule(closed) returns schedule {
      every week: Week {
        if week < first { schedule.has(week) == old_schedule.has(week) }
      }
    }
  }
}

// Each week at all has a bouquet just if it had one.
pub spec fn Run.has_the_weeks_of(
  self,
  old_run: Run,
  old_closed: Set<Week>,
  closed: Set<Week>,
) -> Bool {
  if old_run.schedule(old_closed) returns old_schedule {
    if @schedule(closed) returns schedule {
      every week: Week { schedule.has(week) == old_schedule.has(week) }
    }
  }
}

// ## Deliveries

pub fn Run.is_marked(self, week: Week) -> Bool { @delivered.has(week) or @missed.has(week) }

// A bouquet that's marked has its own date, and any other takes its week's.
pub fn Run.date_of(self, calendar: Calendar, week: Week) -> Date {
  @delivered.get(week) else @missed_on.get(week) else calendar.delivery_date(week)
}

// Writes down the date of each missed bouquet whose week is getting a new one. Doing it now, and
// not as they're marked, also covers the misses that were saved before dates were kept.
pub fn Run.keep_missed_dates(edit self, old_calendar: Calendar, calendar: Calendar) {
  claim every week in @missed {
    @date_of(calendar, week) == (old self).date_of(old_calendar, week)
  }

  claim every week: Week {
    @missed.has(week) or @missed_on.get(week) == (old @missed_on).get(week)
  }

  claim identical(self, Run { ..old self, missed_on: @missed_on })

  for week in @missed {
    invariant every other in @missed {
      if _rest.has(other) {
        @missed_on.get(other) == (old @missed_on).get(other)
      } else {
        @date_of(calendar, other) == (old self).date_of(old_calendar, other)
      }
    }

    date = old_calendar.delivery_date(week)
    if date != calendar.delivery_date(week) and not @missed_on.has(week) { @missed_on[week] = date }
  }
}

pub fn Run.deliver(edit self, closed: Set<Week>, week: Week, date: Date) {
  require @schedule(closed).has(week)
  spec old_schedule = old @schedule(closed)

  // That bouquet leaves the schedule, and no other date moves.
  claim if @schedule(closed) returns schedule {
    every other: Week {
      schedule.has(other) == (old_schedule.has(other) and other != week)
    }
  } by {
    dates_stay(old self, self, closed, old_schedule, @schedule(closed), week)
    dates_stay(self, old self, closed, @schedule(closed), old_schedule, week)
  }

  claim every other: Week {
    @delivered.get(other) == if other == week { some(date) } else { (old @delivered).get(other) }
  }

  claim identical(self, Run { ..old self, delivered: @delivered })

  @delivered[week] = date
}

// A missed bouquet is still owed, so it goes to the end of the run.
pub fn Run.miss(edit self, closed: Set<Week>, week: Week, first_open: Week) {
  spec old_schedule = old @schedule(closed)
  claim @remaining() == old @remaining()
  claim if @schedule(closed) returns schedule {
    (every other in old_schedule { schedule.has(other) == (other != week) })
      and adds_only_at_the_end(old_schedule, schedule, first_open)
  } by {
    dates_stay(old self, self, closed, old_schedule, @schedule(closed), week)
  }

  claim @adds_nothing_before(closed, first_open, old_schedule)
  claim @sets_aside_only_before(first_open, old self, old_schedule)
  claim every other: Week {
    @missed.has(other) == (other == week or (old @missed).has(other))
  }

  claim identical(self, Run { ..old self, missed: @missed, set_aside: @set_aside })

  @set_aside_until(closed, first_open)
  @missed.add(week)
}

// Takes back a mark of delivered or missed.
pub fn Run.unmark(edit self, closed: Set<Week>, week: Week, first_open: Week) {
  spec old_schedule = old @schedule(closed)
  spec was_delivered = (old @delivered).has(week)

  // The other dates stay, except that the last one goes if a missed bouquet gets its week back.
  claim if @schedule(closed) returns schedule {
    every other in old_schedule {
      schedule.has(other)
        or (other == old_schedule.last() and not was_delivered and schedule.has(week))
    }
  } by {
    dates_stay(old self, self, closed, old_schedule, @schedule(closed), week)
  }

  // A delivered bouquet is owed in its own week again, if that's still free.
  claim if @schedule(closed) returns schedule {
    if was_delivered and week <= first_open and @can_take(closed, week) { schedule.has(week) }
  } by {
    no_more_than(@schedule(closed), old_schedule)
  }

  claim @adds_nothing_before(closed, first_open, old_schedule + [week])
  claim @sets_aside_only_before(first_open, old self, old_schedule)
  claim every other: Week {
    @missed.has(other) == (other != week and (old @missed).has(other))
      and @missed_on.get(other) == (if other == week { none } else { (old @missed_on).get(other) })
      and @delivered.get(other) == if other == week { none } else { (old @delivered).get(other) }
  }

  claim identical(self, Run {
    ..old self,
    delivered: @delivered,
    missed: @missed,
    missed_on: @missed_on,
    set_aside: @set_aside,
  })

  @set_aside_until(closed, first_open)
  _ = @delivered.swap_remove(week)
  @missed.swap_remove(week)
  @missed_on.swap_remove(week)
}

// ## Renewals

pub fn Run.add_bouquets(edit self, closed: Set<Week>, count: Size, first_open: Week) {
  spec old_schedule = old @schedule(closed)
  claim @remaining() == (old @remaining()) + count
  claim if @schedule(closed) returns schedule {
    (every week in old_schedule { schedule.has(week) })
      and adds_only_at_the_end(old_schedule, schedule, first_open)
  } by {
    dates_stay(old self, self, closed, old_schedule, @schedule(closed), none)
  }

  claim @adds_nothing_before(closed, first_open, old_schedule)
  claim @sets_aside_only_before(first_open, old self, old_schedule)
  claim identical(self, Run { ..old self, bought: @bought, set_aside: @set_aside })

  @set_aside_until(closed, first_open)
  @bought += count
}

pub fn Run.refund(edit self, count: Size) {
  require count <= @remaining()
  claim @remaining() == (old @remaining()) - count
  claim identical(self, Run { ..old self, bought: @bought })

  // The bouquets come off the end, and those that are left keep their dates.
  claim every closed: Set<Week> { @is_start_of(old self, closed) } by {
    refunds_shorten(old self, self, closed)
  }

  @bought -= count
}

// This run's dates are the first of the longer one's.
pub spec fn Run.is_start_of(self, longer: Run, closed: Set<Week>) -> Bool {
  if longer.schedule(closed) returns old_schedule {
    if @schedule(closed) returns schedule {
      (every week in schedule { old_schedule.has(week) })
        and adds_only_at_the_end(schedule, old_schedule, 0)
    }
  }
}

// The weeks before the new first week no longer matter, and those after it mustn't stay set aside.
pub fn Run.restart(edit self, rhythm: Rhythm, first_week: Week) {
  // It keeps its bouquets, its marks and its pauses.
  claim identical(self, Run { ..old self, rhythm, first_week, set_aside: @set_aside })

  // Only those and the closures make it skip a turn.
  claim every week: Week { not @set_aside.has(week) }

  (@rhythm, @first_week) = (rhythm, first_week)
  @set_aside.clear()
}

// Sets aside the free weeks between the run's end and `first_open`. Otherwise a bouquet that's
// added to a run which ended a while ago would be laid out in the past.
fn Run.set_aside_until(edit self, closed: Set<Week>, first_open: Week) {
  claim @adds_nothing_before(closed, first_open, old @schedule(closed))
  claim @sets_aside_only_before(first_open, old self, old @schedule(closed))
  claim identical(self, Run { ..old self, set_aside: @set_aside })

  scheduled = @schedule(closed)
  for week in @first_week..first_open {
    if @is_free(closed, week) and not scheduled.has(week) { @set_aside.add(week) }
  }
}

// Frees the weeks from `first_open` on that were set aside.
pub fn Run.free_set_aside_from(edit self, first_open: Week) {
  claim every week: Week {
    @set_aside.has(week) == ((old @set_aside).has(week) and week < first_open)
  }

  claim identical(self, Run { ..old self, set_aside: @set_aside })
  claim every closed: Set<Week> { @keeps_dates_before(first_open, old self, closed) } by {
    earlier_weeks_are_spared(old self, self, closed, first_open)
  }

  @set_aside.retain(week => week < first_open)
}

// Any week that's new comes after all those that the run had, and isn't before `first_open`.
pub spec fn adds_only_at_the_end(old_schedule: [Week], schedule: [Week], first_open: Week) -> Bool {
  every week in schedule {
    old_schedule.has(week)
      or (week >= first_open and every earlier in old_schedule { earlier < week })
  }
}

// A week is only set aside if it's before `first_open` and had no bouquet, and it then stays so.
pub spec fn Run.sets_aside_only_before(
  self,
  first_open: Week,
  old_run: Run,
  old_schedule: [Week],
) -> Bool {
  every week: Week {
    @set_aside.has(week) == old_run.set_aside.has(week)
      or (@set_aside.has(week) and week < first_open and not old_schedule.has(week))
  }
}

// Before `first_open`, the run can only take the weeks that it already had.
pub spec fn Run.adds_nothing_before(
  self,
  closed: Set<Week>,
  first_open: Week,
  old_schedule: [Week],
) -> Bool {
  every week: Week {
    if week < first_open and @can_take(closed, week) { old_schedule.has(week) }
  }
}
