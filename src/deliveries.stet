// A florist's record of what became of each bouquet.
import calls
import server/backend { Now, Staff, User }
import ./access { Opened, saved_run }
import ./calendar { Calendar, Week }
import ./deadlines
import ./rules
import ./run { Run, adds_only_at_the_end }
import ./state { State }

pub type Mark = delivered | missed

fn mark_of(run: Run, week: Week) -> Mark? {
  if run.delivered.has(week) { :delivered } else if run.missed.has(week) { :missed } else { none }
}

// Marks this week's bouquet for each of the subscriptions, or for none if any is refused. One that
// already has this mark is left as it is, since two florists may be ticking off the same list.
export mutation mark(
  staff: Staff,
  edit db: State,
  now: Now,
  ids: List<Text>,
  week: Week,
  outcome: Mark,
) {
  (today, closed) = (db.calendar(now), db.closed_weeks())
  deadlines.check_begun(today, week)
  for id in ids {
    invariant every other: Text {
      identical(db.subscriptions.row(other), (old db).subscriptions.row(other))
        or (saved_run(old db, other) is some(was)
          and saved_run(db, other) is some(run)
          and is_marked(was, run, closed, today, week, outcome))
    }

    var opened = access.subscription(db, User.of_staff(staff), id)
    if mark_of(opened.subscription.run, week) == outcome { continue }
    check_scheduled(opened, closed, today, week)
    match outcome {
      :delivered => opened.subscription.run.deliver(closed, week, today.delivery_date(week))
      :missed => opened.subscription.run.miss(closed, week, today.first_open_week())
    }

    opened.save(edit db)
  }

  prove every id: Text {
    if rules.marks_only_what_was_due(
      (old db).subscriptions.row(id),
      db.subscriptions.row(id),
      closed,
      today.this_week(),
    ) returns is_kept {
      is_kept
    }
  }

  prove every id: Text {
    if rules.idles_only_empty_weeks(
      (old db).subscriptions.row(id),
      db.subscriptions.row(id),
      closed,
      today.first_open_week(),
    ) returns is_kept {
      is_kept
    }
  }
}

// The run had a bouquet in this week, which now has this mark. Its other dates and marks are as
// they were, and a bouquet that makes up for it comes last, in a week whose cutoff is ahead.
spec fn is_marked(
  was: Run,
  run: Run,
  closed: Set<Week>,
  today: Calendar,
  week: Week,
  outcome: Mark,
) -> Bool {
  mark_of(run, week) == outcome
    and run.bought == was.bought
    and (every other: Week {
      other == week
        or (run.delivered.get(other) == was.delivered.get(other)
          and run.missed.has(other) == was.missed.has(other))
    })
    and if was.schedule(closed) returns had {
      had.has(week)
        and run.rests_only_before(today.first_open_week(), was, had)
        and if run.schedule(closed) returns now {
          (every other in had { now.has(other) == (other != week) })
            and adds_only_at_the_end(had, now, today.first_open_week())
        }
    }
}

// `seen` is the mark that the florist means to take back.
export mutation unmark(staff: Staff, edit db: State, now: Now, id: Text, week: Week, seen: Mark) {
  (today, closed) = (db.calendar(now), db.closed_weeks())
  var opened = access.subscription(db, User.of_staff(staff), id)
  current = mark_of(opened.subscription.run, week) else return
  if current != seen {
    fail calls.invalid("Someone has since marked that bouquet as {current.name}.")
  }

  opened.subscription.run.unmark(closed, week, today.first_open_week())
  if current is :missed and not opened.subscription.run.schedule(closed).has(week) {
    fail calls.invalid(
      "That bouquet has since been made up, moved or refunded, so it can't go back."
    )
  }

  opened.save(edit db)
}

fn check_scheduled(opened: Opened, closed: Set<Week>, today: Calendar, week: Week) {
  (name, run) = (opened.subscription.customer.name, opened.subscription.run)
  if run.schedule(closed).has(week) { return }
  day = deadlines.day_text(today.delivery_date(week))
  if mark_of(run, week) is some(other) {
    fail calls.invalid("{name}'s bouquet for {day} is already marked as {other.name}.")
  }

  fail calls.invalid("{name} has no bouquet scheduled for {day}, so nothing was marked.")
}
