import tasks
import test_tabs { open_tab }
import server/scenarios { Reply, anonymous, checkpoint, kill, set_peer, start, wait }
import ./account
import ./helpers {
  id_of, joined, mailed_code, mails_to, opens_account, post_join, sell, sign_in_by_form, signed_in,
  tiles,
}
import ./main { play }
import ./people
import ./roles { Role }

test "a mailed link replaces a forgotten password, and works once" with scenarios, test_tabs {
  play(() => {
    (old_session, tab, since) = (joined("ann"), open_tab("/"), checkpoint())
    tab.click("Forgot your password?")
    tab.type("Email", "ann@example.com")
    tab.click("Send a link")
    code = mailed_code("ann", since)

    tab.visit("/reset#{code}")
    tab.type("Password", "another-password")
    tab.click("Set password")
    tab.click("Sign in with it")
    sign_in_by_form(tab, "ann", "another-password")
    expect tab.is_visible("Sign out")
    expect old_session.send(Server.account.my_name()) fails e and e.kind is :signed_out
    expect anonymous().send(Server.reset.set_password(code, "a-third-password")) fails _
  })
}

// ## Invitations

fn ask_for_link(name: Str) -> Reply {
  anonymous().post_call(Server.reset.send_link("{name}@example.com"))
}

test "a customer whose invitation has expired gets one new link, and the florist is told till then"
    with scenarios, test_tabs {
  play(() => {
    id = sell("ann", 2)
    wait(8 * 24h)
    (office, tab, since) =
      (signed_in("admin").open_tab("/subscriptions/{id}"), open_tab("/"), checkpoint())
    tab.click("Forgot your password?")
    tab.type("Email", "ann@example.com")
    for _ in 0..2 {
      tab.click("Send a link")
      wait(20s)
    }

    expect mails_to("ann", since).size == 1
    notice = "ann@example.com has yet to accept the invitation."
    expect office.screen().contains(notice) and office.is_visible("Invite again")

    tab.visit("/reset#{mailed_code("ann", since)}")
    tab.type("Password", "a-password")
    tab.click("Set password")
    tab.click("Sign in with it")
    sign_in_by_form(tab, "ann", "a-password")
    expect tiles(tab) == ["Mar 5: Not confirmed yet", "Mar 12: Bouquet 2"]
    wait(5s)
    expect not (office.screen().contains(notice) or office.is_visible("Invite again"))
  })
}

test "a florist's expired invitation and a disabled account get no link, and the usual reply"
    with scenarios {
  play(() => {
    (admin, _) = (signed_in("admin"), sell("cy", 2))
    admin.send(Server.people.invite("flo", "flo@example.com", :florist))
    admin.send(Server.people.set_disabled(id_of(admin, "cy"), true))
    wait(8 * 24h)
    (since, usual) = (checkpoint(), ask_for_link("nobody"))
    for name in ["flo", "cy"] {
      reply = ask_for_link(name)
      expect (reply.status(), reply.body) == (usual.status(), usual.body)
      expect mails_to(name, since).is_empty()
    }
  })
}

test "whatever became of an invitation, a customer can get in, and staff only for a week"
    with scenarios {
  set_time_limit(5m)
  (invited_as, role) =
    (each(Role.customer, Role.florist), each(Role.customer, Role.florist, Role.admin))
  (days, is_lost, is_disabled) = (each(6, 8, 400), each(false, true), each(false, true))
  play(() => {
    if is_lost { set_peer("smtp", :down) }
    signed_in("admin").send(Server.people.invite("Ann", "ann@example.com", invited_as))
    wait(days * 24h, jumps: 100)
    set_peer("smtp", :ok)
    (admin, id) = (signed_in("admin"), id_of(signed_in("admin"), "ann"))
    admin.send(Server.people.set_role(id, role))
    admin.send(Server.people.set_disabled(id, is_disabled))

    // She asks every four minutes, and doesn't always spell her address the same way.
    (since, usual) = (checkpoint(), ask_for_link("nobody"))
    may_get_in = not is_disabled and (role is :customer or days < 7)
    for turn, name in ["ann", "ANN", " ann", "Ann", "ann"] {
      reply = ask_for_link(name)
      expect (reply.status(), reply.body) == (usual.status(), usual.body)
      expect mails_to("ann", since).size == if may_get_in { turn / 3 + 1 } else { 0 }
      wait(4m)
    }

    if may_get_in {
      expect opens_account(mailed_code("ann", since))
      expect signed_in("ann").send(Server.account.is_florist()) == (role is not :customer)
    }
  })
}

test "only someone who can read an invited address's mail can choose its password" with scenarios {
  days = each(0, 8)
  play(() => {
    (_, id) = (joined("eve"), sell("ann", 1))
    wait(days * 24h)
    since = checkpoint()
    (reply, florist) = (ask_for_link("ann"), signed_in("admin"))
    _ = (ask_for_link("eve"), post_join("ann", none), post_join("eva", none))
    expect post_join("ann", mailed_code("eva", since)).status() >= 400
    for guess in ["", reply.body, id, id_of(florist, "ann")] { expect not opens_account(guess) }

    expect opens_account(mailed_code("eve", since))
    expect anonymous().send(Server.account.sign_in("ann@example.com", "a-password")) fails _
  })
}

test "several requests at once send one link, and a restart doesn't allow another" with scenarios {
  play(() => {
    _ = sell("ann", 1)
    wait(8 * 24h)
    since = checkpoint()
    simulate(only: [], () => {
      _ = tasks.map_index(3, _ => ask_for_link("ann"))
      expect mails_to("ann", since).size == 1
    })

    kill()
    start([])
    _ = ask_for_link("ann")
    expect mails_to("ann", since).size == 1 and opens_account(mailed_code("ann", since))
  })
}

test "a visitor's hourly limit treats an invited customer's address like any other" with scenarios {
  (often, last) = (each("ann", "nobody"), each("ann", "nobody"))
  play(() => {
    _ = sell("ann", 1)
    expect List.filled_by(60, _ => ask_for_link(often).status()).all(status => status < 300)
    expect ask_for_link(last).contains("There have been too many attempts.")
  })
}
