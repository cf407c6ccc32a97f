// Corrections to a subscription after it's been sold.
import calls { Edit, Seen }
import server/backend { Now, Staff, Tx, User }
import ./access { keeps_its_recipient, saved_run, saved_subscription, spares_the_others }
import ./calendar { Span, Week }
import ./customers
import ./deadlines
import ./run { Rhythm, Run }
import ./sales { StartWeeks }
import ./state { Customer, Delivery, State, Subscription }
import ./subscriptions { Balance, Timing }
import ./trips

export mutation set_delivery(
  user: User,
  edit db: State,
  id: Text,
  change: Edit<Delivery>,
) -> Delivery {
  claim if succeeds {
    saved_subscription(old db, id) is some(old_subscription)
      and saved_subscription(db, id) is some(subscription)
      and identical(subscription, Subscription { ..old_subscription, delivery: result })
      and spares_the_others(old db, db, id)
  }

  claim if succeeds {
    db.subscriptions.row(id)?.owner == (old db).subscriptions.row(id)?.owner
  }

  var opened = access.subscription(db, user, id)
  opened.subscription.delivery = change.over(opened.subscription.delivery)
  opened.save(edit db)
  opened.subscription.delivery
}

// A new email address moves the subscription to that account, and the old one loses sight of it.
export mutation set_customer(
  staff: Staff,
  edit db: State,
  edit tx: Tx,
  id: Text,
  change: Edit<Customer>,
) -> Customer {
  claim if succeeds {
    saved_subscription(old db, id) is some(old_subscription)
      and saved_subscription(db, id) is some(subscription)
      and identical(subscription, Subscription { ..old_subscription, customer: result })
      and spares_the_others(old db, db, id)
  }

  var opened = access.subscription(db, User.of_staff(staff), id)
  customer = change.over(opened.subscription.customer)
  opened.owner = customers.account_for(staff, edit db, edit tx, customer)
  opened.subscription.customer = customer
  opened.save(edit db)
  customer
}

export query start_weeks(staff: Staff, db: State, now: Now, id: Text) -> StartWeeks {
  run = access.subscription(db, User.of_staff(staff), id).subscription.run
  sales.start_weeks_on(db, now, run.rota)
}

// Lays out the remaining bouquets afresh, from a new week or in a new rhythm.
export mutation reschedule(
  staff: Staff,
  edit db: State,
  now: Now,
  seen: Seen<Timing>,
  rhythm: Rhythm,
  first_week: Week,
) {
  claim if succeeds {
    saved_run(old db, seen.value.id) is some(old_run)
      and saved_run(db, seen.value.id) is some(run)
      and identical(run, Run {
        ..old_run,
        rhythm,
        first_week,
        set_aside: run.set_aside,
        away: run.away,
      })
      and trips.took_only_empty_weeks(
        old_run,
        run,
        (old db).closed_weeks(old_run.rota),
        (old db).calendar(now, old_run.rota),
      )
      and every week: Week { not run.set_aside.has(week) }
  }

  claim if succeeds {
    keeps_its_recipient(old db, db, seen.value.id) and spares_the_others(old db, db, seen.value.id)
  }

  claim if succeeds and saved_run(old db, seen.value.id) is some(old_run) {
    (calendar, closed) = ((old db).calendar(now, old_run.rota), (old db).closed_weeks(old_run.rota))
    saved_run(db, seen.value.id) is some(run)
      and trips.leave_no_day_free(run, closed, calendar, old_run.schedule(closed), calendar)
  }

  // No bouquet is moved from a day that has passed.
  claim if succeeds and saved_run(old db, seen.value.id) is some(old_run) {
    every week in old_run.schedule((old db).closed_weeks(old_run.rota)) {
      week >= (old db).calendar(now, old_run.rota).upcoming_week()
    }
  }

  var opened = access.subscription(db, User.of_staff(staff), seen.value.id)
  rota = copy opened.subscription.run.rota
  (calendar, closed) = (db.calendar(now, rota), db.closed_weeks(rota))
  timing = subscriptions.timing_of(opened, closed)
  seen.check_unchanged(timing)
  deadlines.check_upcoming(calendar, Span.just(first_week))

  // That bouquet may well have been delivered, and moving it would send it twice.
  if timing.next_week is some(week) and week < calendar.upcoming_week() {
    day = deadlines.day_text(calendar.delivery_date(week))
    fail calls.invalid("First mark the bouquet for {day} as delivered or missed.")
  }

  old_schedule = opened.subscription.run.schedule(closed)
  opened.subscription.run.restart(rhythm, first_week)
  trips.take_over(
    edit opened.subscription.run,
    closed,
    calendar,
    old_schedule,
    calendar.upcoming_week(),
  )
  opened.save(edit db)
}

// For a subscription that was entered by mistake.
export mutation delete(staff: Staff, edit db: State, seen: Seen<Balance>) {
  claim if succeeds {
    db.subscriptions.row(seen.value.id) is none and spares_the_others(old db, db, seen.value.id)
  }

  opened = access.subscription(db, User.of_staff(staff), seen.value.id)
  seen.check_unchanged(subscriptions.balance_of(opened))
  if opened.subscription.run.delivered.size > 0 {
    fail calls.invalid(
      "This has had a delivery, so it can't be deleted. Refund what's left instead."
    )
  }

  db.subscriptions.remove(opened.id)
}
