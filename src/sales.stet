// What a florist records when money changes hands. The app counts bouquets, and takes no payments.
import server/backend { Staff, Tx }
import server/private_rows { Private }
import ./calendar { Span, Week }
import ./customers
import ./deadlines
import ./run { Rhythm, Run }
import ./state { Customer, Delivery, Note, Payment, State, Subscription }

pub type Quantity = Int where 1 <= it <= 104, "Choose from 1 to 104 bouquets."

pub data Plan { bouquets: Quantity, rhythm: Rhythm, first_week: Week }

fn Plan.run(self) -> Run {
  Run { bought: @bouquets, rhythm: @rhythm, first_week: @first_week }
}

// Returns the new subscription's id.
export mutation start(
  staff: Staff,
  edit db: State,
  edit tx: Tx,
  customer: Customer,
  delivery: Delivery,
  plan: Plan,
  note: Note,
) -> Text {
  today = db.calendar(tx.now)
  deadlines.check_upcoming(today, Span.just(plan.first_week))
  owner = customers.account_for(staff, edit db, edit tx, customer)
  payment = Payment { date: today.date(), bouquets: plan.bouquets, note }
  subscription = Subscription { customer, delivery, payments: [payment], run: plan.run() }
  id = tx.new_id()
  db.subscriptions.insert(id, Private(owner, subscription))
  id
}
