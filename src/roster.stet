// The florist's lists of subscriptions.
import time { Date }
import server/backend { Now, Staff }
import ./access { Opened }
import ./calendar { Almanac, Weekday }
import ./run { Rhythm }
import ./state { Closures, Customer, Delivery, State, Subscription }
import ./subscriptions { Balance }
import ./timeline { Slot }

pub type Standing = active | paused | running_out | ended

pub data Summary {
  key id: Text,
  customer: Customer,
  delivery: Delivery,
  round: Weekday,  // That of the round that it was last sold or switched to.
  rhythm: Rhythm,
  balance: Balance,
  standing: Standing,
  next: Date?,
  ends: Date?,
}

export query all(staff: Staff, db: State, now: Now) -> List<Summary> {
  (almanac, closures) = (db.almanac(now), db.all_closures())
  access.all(db, staff).map(opened => summary(db, almanac, closures, opened))
}

// Whom to ask about another run. Those who are running out come soonest first, and those who have
// ended come latest first.
pub data Renewals { running_out: List<Summary>, just_ended: List<Summary> }

const days_listed_after_ending = 56

export query renewals(staff: Staff, db: State, now: Now) -> Renewals {
  (summaries, today) = (all(staff, db, now), db.almanac(now).today())
  running_out = summaries.filter(it => it.standing is :running_out)
  just_ended = summaries.filter(
    it => it.standing is :ended and it.days_left(today) >= -days_listed_after_ending
  )
  Renewals {
    running_out: running_out.sorted_by(it => it.days_left(today)),
    just_ended: just_ended.sorted_by(it => -it.days_left(today)),
  }
}

// A run that was refunded in full has no last day, and counts as having ended long ago.
fn Summary.days_left(self, today: Date) -> Int {
  @ends.map(ends => time.days_between(today, ends)) else Int.min_value()
}

fn summary(db: State, almanac: Almanac, closures: Closures, opened: Opened) -> Summary {
  Subscription { customer, delivery, run, .. } = opened.subscription
  slots = timeline.slots(run, closures.weeks(run.rota), almanac.calendar(run.rota))
  Summary {
    id: opened.id,
    customer,
    delivery,
    round: almanac.timetables[run.rota.round].delivery_day,
    rhythm: run.rhythm,
    balance: subscriptions.balance_of(opened),
    standing: standing_of(slots, db.settings().running_out_at),
    next: timeline.next_bouquet(slots)?.date,
    ends: timeline.end_date(slots),
  }
}

fn standing_of(slots: [Slot], running_out_at: Int) -> Standing {
  if not slots.any(slot => slot.status is :scheduled | :unmarked) { return :ended }

  // This counts the dates that are ahead, so a florist who is behind with marking is still warned.
  if slots.count(slot => slot.status is :scheduled) <= running_out_at { return :running_out }

  next_turn = slots.first_where(slot => not slot.is_past and slot.status is :scheduled | :paused)
  if next_turn?.status == some(:paused) { :paused } else { :active }
}
