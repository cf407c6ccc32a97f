// Shows that asking about someone else's subscription tells a customer nothing, not even whether it
// exists. None of this file runs.
import time { Date }
import server/backend { Now, User }
import ./calendar { Week }
import ./day_changes
import ./roles { Role }
import ./rota { RoundId }
import ./state { State }
import ./subscriptions
import ./switches
import ./trips

// The queries that take a subscription's id from a customer. Add a case for each new one.
pub type Question =
  | details
  | trip(from: Date, through: Date)
  | other_round(RoundId)
  | other_days(Week)

fn ask(question: Question, user: User, db: State, now: Now, id: Text) {
  match question {
    :details => _ = subscriptions.one(user, db, now, id)
    :trip(from, through) => _ = trips.plan(user, db, now, id, from, through)
    :other_round(round) => _ = switches.plan(user, db, now, id, round)
    :other_days(week) => _ = day_changes.other_days(user, db, now, id, week)
  }
}

fn refusal_of<E>(call: fn() fails E) -> E? {
  call() catch refusal { return refusal }
  none
}

pub fn strangers_learn_nothing(
  question: Question,
  user: User,
  edit db: State,
  now: Now,
  id: Text,
) -> ProofOnly<Bool> fails nothing {
  claim result

  if user.role >= Role.florist.rank() or db.subscriptions.get(id)?.owner == user.id {
    return proof_only(true)
  }

  with_it = refusal_of(() => ask(question, user, db, now, id))
  db.subscriptions.remove(id)
  without_it = refusal_of(() => ask(question, user, db, now, id))
  proof_only(with_it is not none and identical(with_it, without_it))
}
