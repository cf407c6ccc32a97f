// A run week by week, with the reason for each week that it skips.
import time { Date }
import ./calendar { Calendar, Week }
import ./run { Run }

// An `unmarked` bouquet's day has passed, and the florist hasn't yet said what became of it.
pub type Status = delivered | scheduled | unmarked | missed | closed | paused

pub data Slot {
  key week: Week,
  date: Date,
  status: Status,
  number: Int?,  // Which bouquet of the run this is, if the week has one.
  is_past: Bool,
  is_changed: Bool,  // Whether it goes by another round than the run's usual one.
}

// Lists the run's weeks in order. Pauses and closures after its last bouquet are left out.
pub fn slots(run: Run, closed: Set<Week>, calendar: Calendar) -> List<Slot> {
  // Every bouquet and every mark is listed, and no other week is passed off as having one.
  claim every week: Week {
    if run.schedule(closed).has(week) or run.delivered.has(week) or run.missed.has(week) {
      any slot in result { slot.week == week }
    }
  }

  claim every slot in result {
    (slot.status is :scheduled | :unmarked) == run.schedule(closed).has(slot.week)
      and (slot.status is :delivered) == run.delivered.has(slot.week)
      and (slot.status is :missed)
        == (run.missed.has(slot.week) and not run.delivered.has(slot.week))
      and slot.date == run.date_of(calendar, slot.week)
  }

  bouquets = (run.delivered.keys() + run.schedule(closed)).sorted()
  prove every week: Week {
    bouquets.has(week) == (run.delivered.has(week) or run.schedule(closed).has(week))
  }

  last = bouquets.last() else run.first_week
  skipped = (run.paused.keys() + run.away.keys() + closed.keys()).filter(
    week => run.is_in_rhythm(week) and week < last
  )
  prove every week in skipped { run.is_paused(week) or closed.has(week) }
  weeks = Set.of(bouquets + skipped + run.missed.keys()).keys().sorted()
  prove every week in bouquets { weeks.has(week) }
  prove every week in weeks {
    bouquets.has(week) or run.is_paused(week) or closed.has(week) or run.missed.has(week)
  }

  weeks.map(week => Slot {
    week,
    date: run.date_of(calendar, week),
    status: status_of(run, closed, calendar, week),
    number: bouquets.find(week).map(index => index + 1),
    is_past: week < calendar.upcoming_week(),
    is_changed: run.rota.changed.has(week),
  })
}

pub fn next_bouquet(all: [Slot]) -> Slot? { all.first_where(slot => slot.status is :scheduled) }

pub fn end_date(all: [Slot]) -> Date? { all.last_where(slot => slot.number is not none)?.date }

fn status_of(run: Run, closed: Set<Week>, calendar: Calendar, week: Week) -> Status {
  if run.delivered.has(week) { return :delivered }
  if run.missed.has(week) { return :missed }
  if closed.has(week) { return :closed }
  if run.is_paused(week) { return :paused }
  if week < calendar.upcoming_week() { :unmarked } else { :scheduled }
}
