// Ties each customer to the account that has their email address.
import server/backend { Staff, Tx, User }
import server/members
import server/password_reset
import ./access
import ./mail_settings
import ./state { Customer, State, database, no_account }

// Returns the id of the customer's account. If there's none yet, they're mailed an invitation.
pub fn account_for(staff: Staff, edit db: State, edit tx: Tx, customer: Customer) -> Text {
  email = customer.email else return no_account
  if tx.members.by_name("{email}") is some(member) { return member.id }

  invited = password_reset.invite(edit tx, "{email}", members.as_staff(staff), database)
  db.names.put(invited.id, customer.name)
  invited.id
}

// Returns whether this subscription's customer has an invitation that can't be mailed yet.
export query is_invitation_waiting(staff: Staff, id: Text) -> Bool {
  owner = access.subscription(database.state(), User.of_staff(staff), id).owner
  not mail_settings.is_set_up() and database.members().get(owner)?.invited == true
}
