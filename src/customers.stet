// Ties each customer to the account that has their email address.
import calls
import server/backend { Staff, Tx, User }
import server/members
import server/password_reset
import ./access
import ./mail_settings
import ./state { Customer, State, database, no_account }

// Returns the id of the customer's account. If there's none yet, they're mailed an invitation.
pub fn account_for(staff: Staff, edit db: State, edit tx: Tx, customer: Customer) -> Text {
  email = customer.email else return no_account
  if tx.members.by_name("{email}") is some(member) { return member.id }

  invited = password_reset.invite(edit tx, "{email}", members.as_staff(staff), database)
  db.names.put(invited.id, customer.name)
  invited.id
}

// An invitation is `waiting` while it can't be mailed.
pub type InvitationStatus = waiting | not_accepted

// Returns none unless this subscription's customer has yet to accept.
export query invitation_status(staff: Staff, id: Text) -> InvitationStatus? {
  owner = access.subscription(database.state(), User.of_staff(staff), id).owner
  if database.members().get(owner)?.invited != true { return none }
  if mail_settings.is_set_up() { :not_accepted } else { :waiting }
}

// Unlike `people.invite`, this leaves the account's name and role as they are.
export mutation invite_again(staff: Staff, edit db: State, edit tx: Tx, id: Text) {
  member = tx.members.get(access.subscription(db, User.of_staff(staff), id).owner)
    else fail calls.invalid("This subscription has no email address.")
  if not member.invited { fail calls.invalid("They've already accepted.") }
  if member.disabled {
    fail calls.invalid("Their account is disabled. Enable it under People first.")
  }

  if not mail_settings.is_set_up() { fail calls.forbidden("This site can't send email yet.") }
  _ = password_reset.invite(edit tx, member.name, members.as_staff(staff), database)
}
