// Choosing a password by a mailed link, for someone who has forgotten theirs or has been invited.
import server/backend { Password, Session, Tx }
import server/backend_password_reset
import server/members { Members }
import server/password_reset
import server/rules
import ./account_mail
import ./roles { Role }
import ./state { State, database }

const time_between_links = 10m

// This succeeds whether or not the address has an account, so it can't be used to look for members.
export mutation send_link(edit session: Session, email: Text) by anyone {
  account_mail.check_can_send()
  if invited_customer(database.members(), email) is none {
    return backend_password_reset.request(
      session,
      email,
      database,
      min_interval: time_between_links,
    )
  }

  // The library never extends an invitation. Asking it about nobody still counts this request
  // toward the visitor's hourly limit, which would otherwise give the address away.
  backend_password_reset.request(session, "", database)
  database.change(rules.no_caller(), (db, tx) => invite_afresh(edit db, edit tx, email))
}

// Staff are left out, since an old invitation mustn't come back with its role.
fn invited_customer(accounts: Members, email: Str) -> Text? {
  member = try accounts.by_name(email.trim())
  if member.invited and not member.disabled and member.role < Role.florist.rank() {
    member.id
  } else {
    none
  }
}

fn invite_afresh(edit db: State, edit tx: Tx, email: Str) {
  id = invited_customer(tx.members, email) else return
  if db.reinvited.get(id) is some(last) and tx.now - last < time_between_links { return }
  db.reinvited.put(id, tx.now)
  password_reset.queue_code(edit tx, id, database)
}

// A link works once. This signs the member out everywhere, and doesn't sign them in.
export mutation set_password(edit session: Session, code: Text, password: Password) by anyone {
  backend_password_reset.finish(session, code, password, database, (_, _) => {})
}
