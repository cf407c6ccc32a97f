// Who may see and do what. Queries and mutations get their subscriptions from here, and don't test
// the user themselves. What only a florist may do takes a `Staff` in place of a `User`.
import calls
import server/backend { User }
import server/private_rows { Private }
import ./roles { Role }
import ./state { State, Subscription, no_account }

// A subscription that the caller may see.
pub data Opened { id: Text, owner: Text, subscription: Subscription }

pub fn is_florist(user: User) -> Bool { user.role >= Role.florist.rank() }

// Returns none if the subscription is hidden from this user.
pub fn open(user: User, id: Str, stored: Private<Subscription>) -> Opened? {
  claim (result is not none)
    == (user.role >= Role.florist.rank() or (stored.owner == user.id and user.id != no_account))

  is_theirs = stored.owner == user.id and user.id != no_account
  if not (is_theirs or is_florist(user)) { return none }
  subscription = try stored.read(private_rows.read_as(stored.owner))
  Opened { id, owner: stored.owner, subscription }
}

// A stranger gets the same answer whether or not the subscription exists.
pub fn subscription(db: State, user: User, id: Str) -> Opened {
  if db.subscriptions.get(id) is some(stored) and open(user, id, stored) is some(opened) {
    return opened
  }

  fail calls.not_found("We can't find that subscription.")
}

// Returns the user's own subscriptions, oldest first.
pub fn own(db: State, user: User) -> List<Opened> {
  rows = db.subscriptions.all_with_key(it => it.owner, user.id).to_list()
  rows.filter_map(((id, stored)) => open(user, id, stored))
}
