// A subscription as its customer and the florist see it.
import time { Date }
import zone { LocalTime }
import server/backend { Now, User }
import ./access { Opened }
import ./calendar { DatedSpan, Week, spans }
import ./closures { Closure, ahead_of }
import ./rota { RoundId }
import ./run { Rhythm }
import ./state { Customer, Delivery, Payment, State, Subscription }
import ./timeline { Slot }
import ./trips { Trip }

// A florist passes this back with a payment or a refund, so that two can't record the same one.
pub data Balance { id: Text, bought: Int, delivered: Int }

pub fn balance_of(opened: Opened) -> Balance {
  run = opened.subscription.run
  Balance { id: opened.id, bought: run.bought, delivered: run.delivered.size }
}

// The same for a change of rhythm. `next_week` has the first bouquet that isn't yet marked.
pub data Timing { id: Text, rhythm: Rhythm, next_week: Week? }

pub fn timing_of(opened: Opened, closed: Set<Week>) -> Timing {
  claim (result.next_week is none) == (opened.subscription.run.remaining() == 0)
  claim if result.next_week is some(next) {
    every week: Week {
      if week <= next {
        opened.subscription.run.can_take(closed, week) == (week == next)
      }
    }
  }

  run = opened.subscription.run
  Timing { id: opened.id, rhythm: run.rhythm, next_week: run.schedule(closed).first() }
}

pub data Details {
  key id: Text,
  customer: Customer,
  delivery: Delivery,
  payments: List<Payment>,
  round: RoundId,       // The one that it was last sold or switched to.
  round_starts: Date?,  // That round's first day, while the run is still on another.
  timing: Timing,
  balance: Balance,
  slots: List<Slot>,
  may_manage: Bool,
  may_move_from: Week,      // The first week that this user may pause or resume.
  pauses: List<DatedSpan>,  // Those that they may still cancel, outside any trip.
  closures: List<Closure>,  // Those of its own round that are still ahead.
  trips: List<Trip>,        // Those that aren't over, in order.
  next: Date?,
  next_cutoff: LocalTime?,  // The cutoff for the next bouquet, unless it has passed.
  ends: Date?,              // The day of the last bouquet, which may have passed.
}

export query mine(user: User, db: State, now: Now) -> List<Details> {
  access.own(db, user).map(opened => details(db, user, now, opened))
}

export query one(user: User, db: State, now: Now, id: Text) -> Details {
  details(db, user, now, access.subscription(db, user, id))
}

fn details(db: State, user: User, now: Moment, opened: Opened) -> Details {
  Subscription { customer, delivery, payments, run } = opened.subscription
  (calendar, closures) = (db.calendar(now, run.rota), db.all_closures())
  closed = closures.weeks(run.rota)
  slots = timeline.slots(run, closed, calendar)
  may_move_from = access.earliest_week(user, calendar)
  paused = run.paused.keys().filter(week => week >= may_move_from and not run.away.has(week))
  trips = run.trips.not_over(calendar.today())
  joins = run.rota.former.last_where(it => it.round != run.rota.round)?.until else 0
  usual = calendar.almanac.calendar(run.rota.usual())
  next = timeline.next_bouquet(slots)
  Details {
    id: opened.id,
    customer,
    delivery,
    payments,
    round: run.rota.round,
    round_starts: if joins > usual.upcoming_week() { usual.delivery_date(joins) } else { none },
    timing: timing_of(opened, closed),
    balance: balance_of(opened),
    may_manage: access.is_florist(user),
    may_move_from,
    pauses: spans(paused, (_, _) => true).map(span => calendar.dated(span)),
    closures: ahead_of(calendar, closures),
    trips: trips.sorted_by(trip => (trip.from, trip.through)),
    next: next?.date,
    next_cutoff: if next is some(slot) { calendar.coming_cutoff(slot.week) } else { none },
    ends: timeline.end_date(slots),
    slots,
  }
}
