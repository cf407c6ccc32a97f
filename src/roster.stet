// The florist's lists of subscriptions.
import time { Date }
import server/backend { Now, Staff }
import ./access { Opened }
import ./calendar { Calendar, Week }
import ./run { Rhythm }
import ./state { Customer, Delivery, State, Subscription }
import ./subscriptions { Balance }
import ./timeline

pub type Standing = active | paused | running_out | ended

pub data Summary {
  key id: Text,
  customer: Customer,
  delivery: Delivery,
  rhythm: Rhythm,
  balance: Balance,
  standing: Standing,
  next: Date?,
  ends: Date?,
}

export query all(staff: Staff, db: State, now: Now) -> List<Summary> {
  (today, closed) = (db.calendar(now), db.closed_weeks())
  access.all(db, staff).map(opened => summary(db, today, closed, opened))
}

fn summary(db: State, today: Calendar, closed: Set<Week>, opened: Opened) -> Summary {
  Subscription { customer, delivery, run, .. } = opened.subscription
  slots = timeline.slots(run, closed, today)
  next_turn = slots.first_where(slot => not slot.is_past and slot.status is :scheduled | :paused)
  Summary {
    id: opened.id,
    customer,
    delivery,
    rhythm: run.rhythm,
    balance: subscriptions.balance_of(opened),
    standing: match run.remaining() {
      0 => :ended
      left if left <= db.settings().running_out_at => :running_out
      _ if next_turn?.status == some(:paused) => :paused
      else => :active
    },
    next: timeline.next_bouquet(slots)?.date,
    ends: timeline.end_date(slots),
  }
}
