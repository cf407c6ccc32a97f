// What a florist records when money changes hands. The app counts bouquets, and takes no payments.
import time { Date }
import server/backend { Now, Staff, Tx }
import server/private_rows { Private }
import ./calendar { Span, Week }
import ./customers
import ./deadlines
import ./run { Rhythm, Run }
import ./state { Customer, Delivery, Note, Payment, State, Subscription }

pub type Quantity = Int where 1 <= it <= 104, "Choose from 1 to 104 bouquets."

pub data Plan { bouquets: Quantity, rhythm: Rhythm, first_week: Week }

fn Plan.run(self) -> Run {
  Run { bought: @bouquets, rhythm: @rhythm, first_week: @first_week }
}

pub data StartWeek { key week: Week, date: Date, is_closed: Bool }

// `first_open` is the first week whose cutoff hasn't passed, which is the one to suggest.
pub data StartWeeks { choices: List<StartWeek>, first_open: Week }

export query start_weeks(_: Staff, db: State, now: Now) -> StartWeeks {
  today = db.calendar(now)
  choices = today.coming_weeks(52).map(week => StartWeek {
    week,
    date: today.delivery_date(week),
    is_closed: db.closures.has(week),
  })

  StartWeeks { choices, first_open: today.first_open_week() }
}

export query preview(_: Staff, db: State, now: Now, plan: Plan) -> List<Date> {
  today = db.calendar(now)
  deadlines.check_upcoming(today, Span.just(plan.first_week))
  plan.run().schedule(db.closed_weeks()).map(week => today.delivery_date(week))
}

// Returns the new subscription's id.
export mutation start(
  staff: Staff,
  edit db: State,
  edit tx: Tx,
  customer: Customer,
  delivery: Delivery,
  plan: Plan,
  note: Note,
) -> Text {
  today = db.calendar(tx.now)
  deadlines.check_upcoming(today, Span.just(plan.first_week))
  owner = customers.account_for(staff, edit db, edit tx, customer)
  payment = Payment { date: today.date(), bouquets: plan.bouquets, note }
  subscription = Subscription { customer, delivery, payments: [payment], run: plan.run() }
  id = tx.new_id()
  db.subscriptions.insert(id, Private(owner, subscription))
  id
}
