import test_tabs { open_tab }
import server/scenarios { Reply, anonymous, checkpoint, wait }
import ./account { joined, mailed_code, sign_in_by_form, signed_in }
import ./main { play }
import ./notices { mails_to }
import ./people { id_of }
import ./sales { sell }
import ./subscriptions { tiles }

test "a mailed link replaces a forgotten password, and works once" with scenarios, test_tabs {
  play(() => {
    (old_session, tab, since) = (joined("ann"), open_tab("/"), checkpoint())
    tab.click("Forgot your password?")
    tab.type("Email", "ann@example.com")
    tab.click("Send a link")
    code = mailed_code("ann", since)

    tab.visit("/reset#{code}")
    tab.type("Password", "another-password")
    tab.click("Set password")
    tab.click("Sign in with it")
    sign_in_by_form(tab, "ann", "another-password")
    expect tab.is_visible("Sign out")
    expect old_session.send(Server.account.my_name()) fails e and e.kind is :signed_out
    expect anonymous().send(Server.reset.set_password(code, "a-third-password")) fails _
  })
}

// ## Invitations

fn ask_for_link(name: Str) -> Reply {
  anonymous().post_call(Server.reset.send_link("{name}@example.com"))
}

test "a customer whose invitation has expired gets one new link, and the florist is told till then"
    with scenarios, test_tabs {
  play(() => {
    id = sell("ann", 2)
    wait(8 * 24h)
    (office, tab, since) =
      (signed_in("admin").open_tab("/subscriptions/{id}"), open_tab("/"), checkpoint())
    tab.click("Forgot your password?")
    tab.type("Email", "ann@example.com")
    for _ in 0..2 {
      tab.click("Send a link")
      wait(20s)
    }

    expect mails_to("ann", since).size == 1
    notice = "ann@example.com has yet to accept the invitation."
    expect office.screen().contains(notice) and office.is_visible("Invite again")

    tab.visit("/reset#{mailed_code("ann", since)}")
    tab.type("Password", "a-password")
    tab.click("Set password")
    tab.click("Sign in with it")
    sign_in_by_form(tab, "ann", "a-password")
    expect tiles(tab) == ["Mar 5: Not confirmed yet", "Mar 12: Bouquet 2"]
    wait(5s)
    expect not (office.screen().contains(notice) or office.is_visible("Invite again"))
  })
}

test "a florist's expired invitation and a disabled account get no link, and the usual reply"
    with scenarios {
  play(() => {
    (admin, _) = (signed_in("admin"), sell("cy", 2))
    admin.send(Server.people.invite("flo", "flo@example.com", :florist))
    admin.send(Server.people.set_disabled(id_of(admin, "cy"), true))
    wait(8 * 24h)
    (since, usual) = (checkpoint(), ask_for_link("nobody"))
    for name in ["flo", "cy"] {
      reply = ask_for_link(name)
      expect (reply.status(), reply.body) == (usual.status(), usual.body)
      expect mails_to(name, since).is_empty()
    }
  })
}
