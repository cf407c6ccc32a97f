// The weeks in which rounds are closed. Each run's schedule is laid out around these whenever it's
// read, so a subscription is only edited here if one of its trips has to take over a week.
import calls
import server/backend { Now, Staff, Tx, User }
import ./calendar { Almanac, Calendar, DatedSpan, Span, Week, spans }
import ./deadlines
import ./notices
import ./rota { RoundId }
import ./shop
import ./state { ClosedRounds, Closures, Reason, State }
import ./trips

pub data Closure { weeks: DatedSpan, reason: Text }

// Lists a run's closed weeks that are still to come. Neighbors that have the same reason are
// joined.
pub fn ahead_of(calendar: Calendar, closures: Closures) -> List<Closure> {
  rota = calendar.rota
  weeks = closures.weeks(rota).keys().filter(week => week >= calendar.upcoming_week())
  joined = spans(weeks, (a, b) => {
    closures.reason(a, rota.round_in(a)) == closures.reason(b, rota.round_in(b))
  })

  joined.map(span => Closure {
    weeks: calendar.dated(span),
    reason: closures.reason(span.first, rota.round_in(span.first))
      else panic("the week came from these closures"),
  })
}

// `weeks` is dated by the rounds that are closed, and `whole_weeks` by all of the shop's.
pub data Planned { weeks: DatedSpan, whole_weeks: DatedSpan, reason: Text, rounds: List<RoundId> }

// The same for the whole shop. Rounds that close for the same weeks and reason are joined too.
export query upcoming(_: User, db: State, now: Now) -> List<Planned> {
  (almanac, closures) = (db.almanac(now), db.all_closures())
  var joined = Map<(Span, Text), Planned>()
  for round in almanac.rounds_by_day(almanac.this_week() + 1) {
    for closure in ahead_of(almanac.of_round(round), closures) {
      Closure { weeks, reason } = closure
      edit planned = joined.get_or_insert((weeks.span, copy reason), Planned {
        weeks,
        whole_weeks: almanac.dated(weeks.span),
        reason,
        rounds: [],
      })

      planned.weeks.through = weeks.through
      planned.rounds.push(round)
    }
  }

  joined.values().sorted_by(it => it.weeks.from.day_number())
}

// With no `rounds` it's for every round, including any that's added later.
export mutation close(
  staff: Staff,
  edit db: State,
  now: Now,
  span: Span,
  reason: Reason,
  rounds: List<RoundId>? = none,
) {
  claim if succeeds {
    closes_just(span, rounds, reason, old db, db, (old db).almanac(now))
  }

  claim if succeeds { trips.took_over_in_every_run(old db, db, now) }

  (before, almanac) = (copy db, db.almanac(now))
  check_some_ahead(db, almanac, span, rounds)
  close_weeks(edit db, almanac, span, rounds, reason)
  trips.take_over_in_every_run(User.of_staff(staff), before, edit db, now)
}

fn close_weeks(
  edit db: State,
  almanac: Almanac,
  span: Span,
  rounds: List<RoundId>?,
  reason: Reason,
) {
  claim closes_just(span, rounds, reason, old db, db, almanac)

  for week in max(span.first, almanac.this_week())..=span.last {
    invariant every other: Week {
      if span.has(other) and other < week {
        is_closed_for(rounds, reason, old db, db, almanac, other)
      } else {
        identical(db.closures.row(other), (old db).closures.row(other))
      }
    }

    var row = db.closures.get(week) else ClosedRounds {}
    for round in 0..7 {
      invariant every other: RoundId {
        row.reasons.get(other)
          == if other < round and is_covered(week, other, rounds, almanac) {
            some(reason)
          } else {
            reason_in(db, week, other)
          }
      }

      if is_covered(week, round, rounds, almanac) { row.reasons[round] = reason }
    }

    db.closures.put(week, row)
  }
}

spec fn closes_just(
  span: Span,
  rounds: List<RoundId>?,
  reason: Reason,
  before: State,
  after: State,
  almanac: Almanac,
) -> Bool {
  every week: Week {
    if span.has(week) {
      is_closed_for(rounds, reason, before, after, almanac, week)
    } else {
      identical(after.closures.row(week), before.closures.row(week))
    }
  }
}

spec fn is_closed_for(
  rounds: List<RoundId>?,
  reason: Reason,
  before: State,
  after: State,
  almanac: Almanac,
  week: Week,
) -> Bool {
  every round: RoundId {
    reason_in(after, week, round)
      == if is_covered(week, round, rounds, almanac) {
        some(reason)
      } else {
        reason_in(before, week, round)
      }
  }
}

export mutation reopen(
  staff: Staff,
  edit db: State,
  edit tx: Tx,
  span: Span,
  rounds: List<RoundId>? = none,
) {
  claim if succeeds {
    reopens_just(span, rounds, old db, db, (old db).almanac(tx.now))
  }

  claim if succeeds { trips.took_over_in_every_run(old db, db, tx.now) }

  (florist, before, almanac) = (User.of_staff(staff), copy db, db.almanac(tx.now))
  check_some_ahead(db, almanac, span, rounds)
  check_not_over(almanac, db.all_closures(), span, rounds)
  reopen_weeks(edit db, almanac, span, rounds)
  trips.take_over_in_every_run(florist, before, edit db, tx.now)
  notices.announce(florist, db.subscriptions.all().keys(), before, edit db, edit tx)
}

fn reopen_weeks(edit db: State, almanac: Almanac, span: Span, rounds: List<RoundId>?) {
  claim reopens_just(span, rounds, old db, db, almanac)

  for week in max(span.first, almanac.this_week())..=span.last {
    invariant every other: Week {
      if span.has(other) and other < week {
        is_reopened_for(rounds, old db, db, almanac, other)
      } else {
        identical(db.closures.row(other), (old db).closures.row(other))
      }
    }

    var row = db.closures.get(week) else continue
    row.reasons.retain((round, _) => not is_covered(week, round, rounds, almanac))

    // Once the shop shows no closure in a week, none may lie in wait for a round that's added.
    if row.reasons.any((round, _) => round < almanac.timetables.size) {
      db.closures.put(week, row)
    } else {
      db.closures.remove(week)
    }
  }
}

spec fn reopens_just(
  span: Span,
  rounds: List<RoundId>?,
  before: State,
  after: State,
  almanac: Almanac,
) -> Bool {
  every week: Week {
    if span.has(week) {
      is_reopened_for(rounds, before, after, almanac, week)
    } else {
      identical(after.closures.row(week), before.closures.row(week))
    }
  }
}

// A round that the shop has yet to add may be reopened too.
spec fn is_reopened_for(
  rounds: List<RoundId>?,
  before: State,
  after: State,
  almanac: Almanac,
  week: Week,
) -> Bool {
  every round: RoundId {
    if is_covered(week, round, rounds, almanac) {
      reason_in(after, week, round) is none
    } else {
      reason_in(after, week, round) == reason_in(before, week, round)
        or (round >= almanac.timetables.size
          and almanac.is_ahead(week, round)
          and reason_in(after, week, round) is none)
    }
  }
}

spec fn reason_in(db: State, week: Week, round: RoundId) -> Reason? {
  (try db.closures.row(week)).reasons.get(round)
}

fn is_covered(week: Week, round: RoundId, chosen: List<RoundId>?, almanac: Almanac) -> Bool {
  almanac.is_ahead(week, round) and (chosen is none or chosen?.has(round) == true)
}

// Refuses a request whose rounds have all passed, or which is years away.
fn check_some_ahead(db: State, almanac: Almanac, span: Span, rounds: List<RoundId>?) {
  chosen = rounds else almanac.rounds()
  for round in chosen { shop.check_has_round(db, round) }

  last = chosen.max_by(round => almanac.of_round(round).delivery_date(span.last).day_number())
    else fail calls.invalid("Choose at least one round.")
  deadlines.check_upcoming(almanac.of_round(last), Span.just(span.last))
}

// Refuses a reopening if all that it finds closed has passed. Finding nothing is fine, since two
// florists may reopen the same week.
fn check_not_over(almanac: Almanac, closures: Closures, span: Span, rounds: List<RoundId>?) {
  closed_rounds = closures.by_week.keys().filter(week => span.has(week)).flat_map(week => {
    (rounds else almanac.rounds())
      .filter(round => closures.has(week, round))
      .map(round => (week, round))
  })

  if closed_rounds.any(((week, round)) => almanac.is_ahead(week, round)) { return }
  (week, round) = closed_rounds.last() else return
  deadlines.check_upcoming(almanac.of_round(round), Span.just(week))
}
