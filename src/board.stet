// What the florist has to make each week.
import calls
import time { Date }
import zone { LocalTime }
import server/backend { Now, Staff }
import ./access { Opened }
import ./calendar { Calendar, Week }
import ./rota { Rota }
import ./run { Run }
import ./state { Delivery, State, Subscription }
import ./timeline { Slot }

// One subscription's part in a week.
pub data Stop { key id: Text, name: Text, delivery: Delivery, bought: Int, slot: Slot }

pub data Board {
  week: Week,
  date: Date,
  weeks_from_now: Int,
  closure: Text?,      // The reason, if the shop is closed.
  cutoff: LocalTime?,  // This is none once it has passed.
  stops: List<Stop>,
}

// Gives the week that has this day, or else the upcoming one.
export query week_of(staff: Staff, db: State, now: Now, day: Date?) -> Board {
  (today, closed) = (db.calendar(now, Rota {}), db.closed_weeks(Rota {}))
  week = match day {
    some(date) => calendar.week_of(date) else fail calls.not_found("There's no such week.")
    none => today.upcoming_week()
  }

  Board {
    week,
    date: today.delivery_date(week),
    weeks_from_now: week - today.this_week(),
    closure: db.all_closures().reason(week, 0),
    cutoff: today.coming_cutoff(week),
    stops: access.all(db, staff).filter_map(opened => stop_in(week, opened, closed, today)),
  }
}

fn stop_in(week: Week, opened: Opened, closed: Set<Week>, today: Calendar) -> Stop? {
  Subscription { customer, delivery, run, .. } = opened.subscription
  slot = try timeline.slots(run, closed, today).first_where(it => it.week == week)
  Stop { id: opened.id, name: customer.name, delivery, bought: run.bought, slot }
}

// `count` includes the bouquets that are already `delivered`.
pub data WeekCount { key week: Week, date: Date, count: Int, delivered: Int, is_closed: Bool }

pub data Outlook {
  coming: List<WeekCount>,    // Each week for a year.
  unmarked: List<WeekCount>,  // The past weeks that still have bouquets to mark.
}

export query outlook(staff: Staff, db: State, now: Now) -> Outlook {
  (today, closed) = (db.calendar(now, Rota {}), db.closed_weeks(Rota {}))
  tally = Tally.of_all(access.all(db, staff), closed)
  past = tally.scheduled.keys().filter(week => week < today.upcoming_week()).sorted()
  Outlook {
    coming: today.coming_weeks(52).map(week => tally.count(week, closed, today)),
    unmarked: past.map(week => tally.count(week, closed, today)),
  }
}

type Tally { scheduled: Map<Week, Int> = Map(), delivered: Map<Week, Int> = Map() }

fn Tally.of_all(all: [Opened], closed: Set<Week>) -> Tally {
  // A week's figures are the number of runs that have such a bouquet in it.
  claim every week: Week {
    (result.scheduled.get(week) else 0)
        == all.count(it => is_scheduled(it.subscription.run, closed, week))
      and (result.delivered.get(week) else 0)
        == all.count(it => it.subscription.run.delivered.has(week))
  }

  var tally = Tally {}
  for opened in all { tally.add(opened.subscription.run, closed) }

  tally
}

spec fn is_scheduled(run: Run, closed: Set<Week>, week: Week) -> Bool {
  if run.schedule(closed) returns weeks { weeks.has(week) }
}

fn Tally.add(edit self, run: Run, closed: Set<Week>) {
  claim every week: Week {
    (@scheduled.get(week) else 0)
      == ((old @scheduled).get(week) else 0) + (if is_scheduled(run, closed, week) { 1 } else { 0 })
  }

  claim every week: Week {
    (@delivered.get(week) else 0)
      == ((old @delivered).get(week) else 0) + (if run.delivered.has(week) { 1 } else { 0 })
  }

  weeks = run.schedule(closed)
  for done, week in weeks {
    invariant every other: Week {
      (@scheduled.get(other) else 0)
        == ((old @scheduled).get(other) else 0) + (if weeks[..done].has(other) { 1 } else { 0 })
    }

    @scheduled.get_or_insert(week, 0) += 1
  }

  for week, _ in run.delivered {
    invariant every other: Week {
      (@delivered.get(other) else 0)
        == ((old @delivered).get(other) else 0)
          + (if run.delivered.has(other) and not _rest.has(other) { 1 } else { 0 })
    }

    @delivered.get_or_insert(week, 0) += 1
  }
}

fn Tally.count(self, week: Week, closed: Set<Week>, today: Calendar) -> WeekCount {
  delivered = @delivered.get(week) else 0
  WeekCount {
    week,
    date: today.delivery_date(week),
    count: delivered + (@scheduled.get(week) else 0),
    delivered,
    is_closed: closed.has(week),
  }
}
