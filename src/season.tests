// Customers and florists acting on the same run: in any order, at the same time, and across a
// crash.
import calls { ExportCall, Seen }
import random
import tasks
import server/scenarios { TestClient, kill, start, wait }
import ./amendments
import ./board
import ./calendar { Week }
import ./closures
import ./deliveries { Mark }
import ./helpers { dates, joined, marking, seen, sell, signed_in, week, weeks }
import ./main { play }
import ./pauses
import ./run { Rhythm }
import ./sales
import ./subscriptions { Details }

with scenarios

type Kind = pause | resume | close | reopen | deliver | miss | undo | renew | refund | reschedule

// `offset` is in weeks from the present one, and `days` pass before the step is taken.
data Step { kind: Kind, offset: Int, days: Int, rhythm: Rhythm, mark: Mark }

// Steps are drawn evenly, since it takes a long season for a run to end and be taken up again.
fn Step.draw(edit rng: random.Rng) -> Step {
  Step {
    kind: Kind.all[rng.below(Kind.all.size)],
    offset: rng.below(5) - 2,
    days: rng.below(7),
    rhythm: Rhythm.all[rng.below(2)],
    mark: Mark.all[rng.below(2)],
  }
}

fn Step.call(self, shown: Details, number: Int) -> ExportCall<()> {
  span = weeks(number, number + 1)
  match @kind {
    :pause => Server.pauses.pause(shown.id, span)
    :resume => Server.pauses.resume(shown.id, span)
    :close => Server.closures.close(span, "")
    :reopen => Server.closures.reopen(span)
    :deliver => marking(shown.id, number)
    :miss => marking(shown.id, number, :missed)
    :undo => Server.deliveries.unmark(shown.id, week(number), @mark)
    :renew => Server.sales.renew(Seen.of(shown.balance), 2, "")
    :refund => Server.sales.refund(Seen.of(shown.balance), 1, "")
    :reschedule => Server.amendments.reschedule(Seen.of(shown.timing), @rhythm, week(number))
  }
}

// What the two people were told had been saved.
type Ledger { bought: Int, paused: Set<Week> = Set(), closed: Set<Week> = Set() }

fn Ledger.record(edit self, kind: Kind, number: Int, day: Int) {
  // A closure or a reopening leaves alone a week whose Friday has passed.
  span = Set.of([number, number + 1].filter(it => 7 * it + 4 >= day).map(week))
  match kind {
    :pause => @paused.add_all(span)
    :resume => @paused.remove_all(span)
    :close => @closed.add_all(span)
    :reopen => @closed.remove_all(span)
    :renew => @bought += 2
    :refund => @bought -= 1
    :deliver | :miss | :undo | :reschedule => {}
  }
}

fn to_come(shown: Details) -> List<Week> {
  shown.slots.filter(slot => slot.status is :scheduled | :unmarked).map(slot => slot.week)
}

fn expect_no_harm(before: Details, after: Details, kind: Kind, target: Week, ledger: Ledger) {
  expect after.balance.delivered + to_come(after).size == ledger.bought
  expect to_come(after).all(it => not ledger.paused.has(it) and not ledger.closed.has(it))
  for slot in after.slots.filter(it => it.status is :unmarked) {
    expect to_come(before).has(slot.week) or (kind is :undo and slot.week == target)
  }

  if kind is :pause | :resume {
    first_open = before.may_move_from
    expect to_come(after).filter(it => it < first_open)
      == to_come(before).filter(it => it < first_open)
  }
}

test "whatever happens in a season, no bouquet is lost or lands where it can't go" {
  set_time_limit(5m)
  var rng = random.new(each(1..=20))
  steps = List.filled_by(50, _ => Step.draw(edit rng))
  play(() => {
    (_, id) = (joined("ann"), sell("ann", 3))
    var ledger = Ledger { bought: 3 }, day = 0
    for step in steps {
      wait(step.days * 24h)
      day += step.days
      (ann, florist, number) = (signed_in("ann"), signed_in("admin"), day / 7 + step.offset)
      before = ann.send(Server.subscriptions.one(id))
      actor = if step.kind is :pause | :resume { ann } else { florist }
      if is_accepted(actor, step.call(before, number)) { ledger.record(step.kind, number, day) }

      after = ann.send(Server.subscriptions.one(id))
      expect_no_harm(before, after, step.kind, week(number), ledger)
      outlook = florist.send(Server.board.outlook())
      to_make = (outlook.unmarked + outlook.coming.flat_map(it => copy it.rounds)).filter(
        it => it.count > it.delivered
      )
      expect to_make.map(it => it.week)
        == to_come(after).filter(it => it <= outlook.coming[51].week)
    }
  })
}

fn is_accepted(actor: TestClient, call: ExportCall<()>) -> Bool {
  actor.send(call) catch refusal {
    expect refusal.kind is :invalid
    return false
  }

  true
}

test "two customers pause while the florist closes and delivers, and it all counts" {
  play(() => {
    simulate(only: [], () => {
      (ann, bo, florist) = (joined("ann"), joined("bo"), signed_in("admin"))
      (hers, his) = (sell("ann", 3), sell("bo", 2))
      _ = tasks.map_index(4, turn => match turn {
        0 => ann.send(Server.pauses.pause(hers, weeks(1, 2)))
        1 => bo.send(Server.pauses.pause(his, weeks(0, 0)))
        2 => florist.send(Server.closures.close(weeks(2, 3), ""))
        else => florist.send(marking(hers, 0))
      })

      expect dates(ann, hers) == ["April 2", "April 9"]
      expect dates(bo, his) == ["March 12", "April 2"]
    })
  })
}

test "if a bouquet is paused and delivered at the same time, just one of those happens" {
  play(() => {
    simulate(only: [], () => {
      (ann, florist, id) = (joined("ann"), signed_in("admin"), sell("ann", 1))
      accepted = tasks.map_index(2, turn => match turn {
        0 => is_accepted(ann, Server.pauses.pause(id, weeks(0, 0)))
        else => is_accepted(florist, marking(id, 0))
      })

      expect accepted[0] != accepted[1]
      expect dates(ann, id).join("") == if accepted[0] { "March 12" } else { "" }
    })
  })
}

test "a renewal is saved once through a crash, and everything outlasts a restart" {
  play(() => {
    (ann, florist, id) = (joined("ann"), signed_in("admin"), sell("ann", 2))
    florist.send(marking(id, 0))
    ann.send(Server.pauses.pause(id, weeks(1, 1)))
    florist.send(Server.closures.close(weeks(2, 2), ""))
    (same_call, renewing) =
      (florist.with_header("idempotency-key", "k1"), Server.sales.renew(seen(florist, id), 1, ""))
    _ = simulate(() => same_call.post_call(renewing))
    same_call.send(renewing)
    kill()
    start([])
    expect dates(ann, id) == ["March 26", "April 2"]
  })
}
