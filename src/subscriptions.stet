// A subscription as its customer and the florist see it.
import time { Date }
import server/backend { Now, User }
import ./access { Opened }
import ./calendar { Calendar }
import ./run { Rhythm }
import ./state { Customer, Delivery, Payment, State, Subscription }
import ./timeline { Slot }

// A florist passes this back with a payment or a refund, so that two can't record the same one.
pub data Balance { id: Text, bought: Int, delivered: Int }

pub fn balance_of(opened: Opened) -> Balance {
  run = opened.subscription.run
  Balance { id: opened.id, bought: run.bought, delivered: run.delivered.size }
}

pub data Details {
  key id: Text,
  customer: Customer,
  delivery: Delivery,
  payments: List<Payment>,
  rhythm: Rhythm,
  balance: Balance,
  slots: List<Slot>,
  next: Date?,
  ends: Date?,  // The day of the last bouquet, which may have passed.
}

export query mine(user: User, db: State, now: Now) -> List<Details> {
  today = db.calendar(now)
  access.own(db, user).map(opened => details(db, today, opened))
}

export query one(user: User, db: State, now: Now, id: Text) -> Details {
  details(db, db.calendar(now), access.subscription(db, user, id))
}

fn details(db: State, today: Calendar, opened: Opened) -> Details {
  Subscription { customer, delivery, payments, run } = opened.subscription
  slots = timeline.slots(run, db.closed_weeks(), today)
  Details {
    id: opened.id,
    customer,
    delivery,
    payments,
    rhythm: run.rhythm,
    balance: balance_of(opened),
    next: timeline.next_date(slots),
    ends: timeline.end_date(slots),
    slots,
  }
}
