// What a florist records when money changes hands. The app counts bouquets, and takes no payments.
import calls { Seen }
import time { Date }
import server/backend { Now, Staff, Tx, User }
import server/private_rows { Private }
import ./access { Opened, keeps_its_recipient, saved_run, spares_the_others }
import ./calendar { Calendar, Span, Week }
import ./customers
import ./deadlines
import ./rota { Rota, RoundId }
import ./run { Rhythm, Run, adds_only_at_the_end }
import ./run_proofs { refunds_spare_earlier_weeks }
import ./shop
import ./state { Customer, Delivery, Note, Payment, State, Subscription }
import ./subscriptions { Balance }

pub type Quantity = Int where 1 <= it <= 104, "Choose from 1 to 104 bouquets."

// Renewals can leave more to refund than one sale may have.
pub type RefundQuantity = Int where it >= 1, "Refund at least 1 bouquet."

pub data Plan { bouquets: Quantity, rhythm: Rhythm, first_week: Week, round: RoundId = 0 }

fn Plan.run(self) -> Run {
  Run { bought: @bouquets, rhythm: @rhythm, first_week: @first_week, rota: Rota { round: @round } }
}

pub data StartWeek { key week: Week, date: Date, is_closed: Bool }

// `first_open` is the first week whose cutoff hasn't passed, which is the one to suggest.
pub data StartWeeks { choices: List<StartWeek>, first_open: Week }

// By round.
export query start_weeks(_: Staff, db: State, now: Now) -> List<StartWeeks> {
  db.almanac(now).rounds().map(round => start_weeks_on(db, now, Rota { round }))
}

pub fn start_weeks_on(db: State, now: Moment, rota: Rota) -> StartWeeks {
  (calendar, closed) = (db.calendar(now, rota), db.closed_weeks(rota))
  choices = calendar.coming_weeks(52).map(week => StartWeek {
    week,
    date: calendar.delivery_date(week),
    is_closed: closed.has(week),
  })

  StartWeeks { choices, first_open: calendar.first_open_week() }
}

export query preview(_: Staff, db: State, now: Now, plan: Plan) -> List<Date> {
  shop.check_has_round(db, plan.round)
  run = plan.run()
  calendar = db.calendar(now, run.rota)
  deadlines.check_upcoming(calendar, Span.just(plan.first_week))
  run.schedule(db.closed_weeks(run.rota)).map(week => calendar.delivery_date(week))
}

// Returns the new subscription's id.
export mutation start(
  staff: Staff,
  edit db: State,
  edit tx: Tx,
  customer: Customer,
  delivery: Delivery,
  plan: Plan,
  note: Note,
) -> Text {
  claim if succeeds {
    saved_run(db, result) == Run {
      bought: plan.bouquets,
      rhythm: plan.rhythm,
      first_week: plan.first_week,
      rota: Rota { round: plan.round },
    }
  }

  claim if succeeds { spares_the_others(old db, db, result) }

  shop.check_has_round(db, plan.round)
  calendar = db.calendar(tx.now, plan.run().rota)
  deadlines.check_upcoming(calendar, Span.just(plan.first_week))
  owner = customers.account_for(staff, edit db, edit tx, customer)
  payment = Payment { date: calendar.today(), bouquets: plan.bouquets, note }
  subscription = Subscription { customer, delivery, payments: [payment], run: plan.run() }
  id = tx.new_id()
  db.subscriptions.insert(id, Private(owner, subscription))
  id
}

// Adds bouquets to the end of a run.
export mutation renew(
  staff: Staff,
  edit db: State,
  now: Now,
  seen: Seen<Balance>,
  bouquets: Quantity,
  note: Note,
) {
  claim if succeeds {
    saved_run(old db, seen.value.id) is some(old_run)
      and saved_run(db, seen.value.id) is some(run)
      and is_renewed(
        old_run,
        run,
        (old db).closed_weeks(old_run.rota),
        (old db).calendar(now, old_run.rota),
        bouquets,
      )
  }

  claim if succeeds {
    keeps_its_recipient(old db, db, seen.value.id) and spares_the_others(old db, db, seen.value.id)
  }

  var opened = unchanged(db, staff, seen), run = copy opened.subscription.run
  calendar = db.calendar(now, run.rota)
  run.add_bouquets(db.closed_weeks(run.rota), bouquets, calendar.first_open_week())
  opened.subscription.record(Payment { date: calendar.today(), bouquets, note }, run)
  opened.save(edit db)
}

// The run keeps every date that it had, and its new ones follow, in weeks whose cutoff is ahead.
spec fn is_renewed(
  old_run: Run,
  run: Run,
  closed: Set<Week>,
  calendar: Calendar,
  bouquets: Int,
) -> Bool {
  run.bought == old_run.bought + bouquets
    and identical(run, Run { ..old_run, bought: run.bought, set_aside: run.set_aside })
    and if old_run.schedule(closed) returns old_schedule {
      if run.schedule(closed) returns schedule {
        (every week in old_schedule { schedule.has(week) })
          and adds_only_at_the_end(old_schedule, schedule, calendar.first_open_week())
      }
    }
}

// Takes bouquets off the end of a run. To cancel a subscription, refund all that are left.
export mutation refund(
  staff: Staff,
  edit db: State,
  now: Now,
  seen: Seen<Balance>,
  bouquets: RefundQuantity,
  note: Note,
) {
  claim if succeeds {
    saved_run(old db, seen.value.id) is some(old_run)
      and saved_run(db, seen.value.id) is some(run)
      and run.bought == old_run.bought - bouquets
      and identical(run, Run { ..old_run, bought: run.bought })
      and every closed: Set<Week> { run.is_start_of(old_run, closed) }
  }

  claim if succeeds {
    saved_run(old db, seen.value.id) is some(old_run)
      and saved_run(db, seen.value.id) is some(run)
      and run.keeps_dates_before(
        (old db).calendar(now, old_run.rota).upcoming_week(),
        old_run,
        (old db).closed_weeks(old_run.rota),
      )
  }

  claim if succeeds {
    keeps_its_recipient(old db, db, seen.value.id) and spares_the_others(old db, db, seen.value.id)
  }

  var opened = unchanged(db, staff, seen), run = copy opened.subscription.run
  (calendar, closed) = (db.calendar(now, run.rota), db.closed_weeks(run.rota))
  check_none_has_passed(run, closed, calendar, bouquets)
  if bouquets > run.remaining() {
    fail calls.invalid(
      "Only {run.remaining()} can be refunded, since that's all that's left.",
      field: "bouquets",
    )
  }

  run.refund(bouquets)
  proof refunds_spare_earlier_weeks(opened.subscription.run, run, closed, calendar.upcoming_week())
  opened.subscription.record(Payment { date: calendar.today(), bouquets: -bouquets, note }, run)
  opened.save(edit db)
}

// A bouquet whose day has passed may well have been delivered, though nobody has marked it.
fn check_none_has_passed(run: Run, closed: Set<Week>, calendar: Calendar, bouquets: Int) {
  claim if succeeds and run.schedule(closed) returns weeks {
    every i, week in weeks {
      week >= calendar.upcoming_week() or i < weeks.size - bouquets
    }
  }

  weeks = run.schedule(closed)
  last_past = weeks.find_last_where(week => week < calendar.upcoming_week()) else return
  to_come = weeks.size - (last_past + 1)
  if bouquets <= to_come { return }
  day = deadlines.day_text(calendar.delivery_date(weeks[0]))
  fail calls.invalid(
    "Only {to_come} can be refunded. First mark the bouquet for {day} as delivered or missed.",
    field: "bouquets",
  )
}

fn unchanged(db: State, staff: Staff, seen: Seen<Balance>) -> Opened {
  claim if succeeds { result.id == seen.value.id and result.is_saved_in(db) }

  opened = access.subscription(db, User.of_staff(staff), seen.value.id)
  seen.check_unchanged(
    subscriptions.balance_of(opened),
    "Someone has just recorded a payment, a refund or a delivery here. Check it, and try again.",
  )
  opened
}
