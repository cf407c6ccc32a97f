// Who may see and do what. Queries and mutations get their subscriptions from here, and don't test
// the user themselves. What only a florist may do takes a `Staff` in place of a `User`.
import calls
import server/backend { Staff, User }
import server/jobs { Job }
import server/private_rows { Private }
import ./calendar { Calendar, Span, Week }
import ./deadlines
import ./notices { Notice }
import ./roles { Role }
import ./run { Run }
import ./state { Round, State, Subscription, no_account }

// A subscription that the caller may see.
pub data Opened { id: Text, owner: Text, subscription: Subscription }

// The proofs of `State.rules` use this to follow a subscription from its reading to its saving.
pub spec fn Opened.is_saved_in(self, db: State) -> Bool {
  db.subscriptions.row(@id) is some(stored)
    and stored.owner == @owner
    and stored.read(private_rows.read_as(stored.owner)) is some(saved)
    and identical(saved, @subscription)
}

// The run that's saved under this id, for claims about what a change does to it.
pub spec fn saved_run(db: State, id: Str) -> Run? {
  stored = try db.subscriptions.row(id)
  (try stored.read(private_rows.read_as(stored.owner))).run
}

pub spec fn saved_subscription(db: State, id: Str) -> Subscription? {
  stored = try db.subscriptions.row(id)
  stored.read(private_rows.read_as(stored.owner))
}

// The subscription still belongs to the same person, and its flowers go to the same place.
pub spec fn keeps_its_recipient(before: State, after: State, id: Str) -> Bool {
  after.subscriptions.row(id)?.owner == before.subscriptions.row(id)?.owner
    and saved_subscription(before, id) is some(old_subscription)
    and saved_subscription(after, id) is some(subscription)
    and identical(subscription.customer, old_subscription.customer)
    and identical(subscription.delivery, old_subscription.delivery)
}

pub spec fn spares_the_others(before: State, after: State, id: Str) -> Bool {
  after.subscriptions.differs_only_at(before.subscriptions, id)
}

pub fn Opened.save(self, edit db: State) {
  claim @is_saved_in(db) and db.subscriptions.differs_only_at(old db.subscriptions, @id)

  db.subscriptions.put(@id, Private(@owner, @subscription))
}

pub fn is_florist(user: User) -> Bool { user.role >= Role.florist.rank() }

// Returns none if the subscription is hidden from this user.
pub fn open(user: User, id: Str, stored: Private<Subscription>) -> Opened? {
  claim (result is not none)
    == (user.role >= Role.florist.rank() or (stored.owner == user.id and user.id != no_account))

  is_theirs = stored.owner == user.id and user.id != no_account
  if not (is_theirs or is_florist(user)) { return none }
  subscription = try stored.read(private_rows.read_as(stored.owner))
  Opened { id, owner: stored.owner, subscription }
}

// A stranger gets the same answer whether or not the subscription exists.
pub fn subscription(db: State, user: User, id: Str) -> Opened {
  claim if succeeds { result.id == id and result.is_saved_in(db) }
  claim succeeds
    == (db.subscriptions.row(id) is some(stored)
      and (user.role >= Role.florist.rank() or (stored.owner == user.id and user.id != no_account)))

  if db.subscriptions.get(id) is some(stored) and open(user, id, stored) is some(opened) {
    return opened
  }

  fail calls.not_found("We can't find that subscription.")
}

// Returns none unless the subscription still belongs to the account that the notice is for.
pub fn for_notice(db: State, job: Job<Notice>, id: Str) -> Subscription? {
  claim (result is not none) == (db.subscriptions.row(id)?.owner == job.value.owner)

  stored = try db.subscriptions.get(id)
  stored.read(private_rows.read_as(job.value.owner))
}

// Returns the user's own subscriptions, oldest first.
pub fn own(db: State, user: User) -> List<Opened> {
  rows = db.subscriptions.all_with_key(it => it.owner, user.id).to_list()
  rows.filter_map(((id, stored)) => open(user, id, stored))
}

pub fn all(db: State, staff: Staff) -> List<Opened> {
  florist = User.of_staff(staff)
  db.subscriptions.all().to_list().filter_map(((id, stored)) => open(florist, id, stored))
}

// Returns the first week that the user may still change. The cutoff doesn't bind a florist.
pub fn earliest_week(user: User, calendar: Calendar) -> Week {
  if is_florist(user) { calendar.upcoming_week() } else { calendar.first_open_week() }
}

pub fn may_switch_to(user: User, round: Round) -> Bool { round.is_offered or is_florist(user) }

pub fn check_may_move(user: User, calendar: Calendar, span: Span) {
  claim if succeeds { span.first >= calendar.upcoming_week() }
  claim if succeeds and user.role < Role.florist.rank() { span.first >= calendar.first_open_week() }

  // Nobody is refused weeks in the coming year whose cutoff is still ahead.
  claim if span.first >= calendar.first_open_week() and span.last <= calendar.upcoming_week() + 52 {
    succeeds
  }

  deadlines.check_upcoming(calendar, span)
  check_in_time(user, calendar, span.first)
}

pub fn check_in_time(user: User, calendar: Calendar, week: Week) {
  claim succeeds == (week >= earliest_week(user, calendar))

  deadlines.check_not_past(calendar, week)
  if week < earliest_week(user, calendar) {
    fail deadlines.past_cutoff(calendar.delivery_date(week))
  }
}
