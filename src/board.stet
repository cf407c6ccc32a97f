// What the florist has to make each week.
import calls
import time { Date }
import zone { LocalTime }
import server/backend { Now, Staff }
import ./access { Opened }
import ./calendar { Calendar, Week }
import ./state { Delivery, State, Subscription }
import ./timeline { Slot }

// One subscription's part in a week.
pub data Stop { key id: Text, name: Text, delivery: Delivery, bought: Int, slot: Slot }

pub data Board {
  week: Week,
  date: Date,
  weeks_from_now: Int,
  closure: Text?,      // The reason, if the shop is closed.
  cutoff: LocalTime?,  // This is none once it has passed.
  stops: List<Stop>,
}

// Gives the week that has this day, or else the upcoming one.
export query week_of(staff: Staff, db: State, now: Now, day: Date?) -> Board {
  (today, closed) = (db.calendar(now), db.closed_weeks())
  week = match day {
    some(date) => calendar.week_of(date) else fail calls.not_found("There's no such week.")
    none => today.upcoming_week()
  }

  Board {
    week,
    date: today.delivery_date(week),
    weeks_from_now: week - today.this_week(),
    closure: db.closures.get(week),
    cutoff: today.coming_cutoff(week),
    stops: access.all(db, staff).filter_map(opened => stop_in(week, opened, closed, today)),
  }
}

fn stop_in(week: Week, opened: Opened, closed: Set<Week>, today: Calendar) -> Stop? {
  Subscription { customer, delivery, run, .. } = opened.subscription
  slot = try timeline.slots(run, closed, today).first_where(it => it.week == week)
  Stop { id: opened.id, name: customer.name, delivery, bought: run.bought, slot }
}

pub data WeekCount { key week: Week, date: Date, count: Int, is_closed: Bool }

pub data Outlook {
  // The bouquets of each week for a year, including any that are delivered.
  coming: List<WeekCount>,
  unmarked: List<WeekCount>,  // The past weeks that still have bouquets to mark.
}

export query outlook(staff: Staff, db: State, now: Now) -> Outlook {
  (today, closed) = (db.calendar(now), db.closed_weeks())
  var counts = Map<Week, Int>()
  for opened in access.all(db, staff) {
    run = opened.subscription.run
    just_delivered = run.delivered.keys().filter(week => week >= today.upcoming_week())
    for week in run.schedule(closed) + just_delivered { counts.get_or_insert(week, 0) += 1 }
  }

  past = counts.keys().filter(week => week < today.upcoming_week()).sorted()
  Outlook {
    coming: counted(today.coming_weeks(52), counts, closed, today),
    unmarked: counted(past, counts, closed, today),
  }
}

fn counted(
  weeks: [Week],
  counts: Map<Week, Int>,
  closed: Set<Week>,
  today: Calendar,
) -> List<WeekCount> {
  weeks.map(week => WeekCount {
    week,
    date: today.delivery_date(week),
    count: counts.get(week) else 0,
    is_closed: closed.has(week),
  })
}
