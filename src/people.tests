import test_tabs
import server/scenarios { anonymous, checkpoint }
import ./helpers { id_of, invited, mailed_code, sell, signed_in }
import ./main { play }
import ./people
import ./reset
import ./subscriptions

test "an admin invites a florist, demotes them, and disables them" with scenarios, test_tabs {
  play(() => {
    (office, since) = (signed_in("admin").open_tab("/account"), checkpoint())
    office.click("People")
    office.type("Their name", "ann")
    office.type("Their email", "ann@example.com")
    office.type("Their role", "florist")
    office.click("Invite")
    anonymous().send(Server.reset.set_password(mailed_code("ann", since), "a-password"))

    ann = signed_in("ann")
    expect ann.send(Server.people.list()).size == 2
    office.click("Change ann@example.com")
    office.click("Make customer")
    expect ann.send(Server.people.list()) fails e and e.kind is :forbidden
    office.click("Change ann@example.com")
    office.click("Disable")
    expect ann.send(Server.people.list()) fails e and e.kind is :signed_out
  })
}

test "a florist can't give a role, or change their equals or an admin" with scenarios {
  play(() => {
    ((ann, _), _) = (invited("ann", :florist), invited("bo", :florist))
    inviting = Server.people.invite("cy", "cy@example.com", :florist)
    expect ann.send(inviting) fails e and e.kind is :forbidden
    for person in ann.send(Server.people.list()) {
      expect ann.send(Server.people.set_disabled(person.id, true)) fails e and e.kind is :forbidden
    }
  })
}

test "an admin can disable another, even the first, but not themselves" with scenarios {
  play(() => {
    ((ann, ann_id), first) = (invited("ann", :admin), signed_in("admin"))
    ann.send(Server.people.set_disabled(id_of(ann, "admin"), true))
    expect first.send(Server.people.list()) fails e and e.kind is :signed_out
    expect ann.send(Server.people.set_disabled(ann_id, true)) fails e and e.kind is :forbidden
  })
}

test "a subscriber's invitation can be sent again, but not withdrawn" with scenarios, test_tabs {
  play(() => {
    _ = sell("ann", 2)
    scenarios.wait(8 * 24h)
    (office, since) = (signed_in("admin").open_tab("/people"), checkpoint())
    office.click("Change ann@example.com")
    office.click("Withdraw invitation")
    expect office.is_visible(
      "They have a subscription. Change its email address first, or delete it."
    )
    office.click("Change ann@example.com")
    office.click("Invite again")
    anonymous().send(Server.reset.set_password(mailed_code("ann", since), "a-password"))
    expect signed_in("ann").send(Server.subscriptions.mine()).size == 1
  })
}
