import random
import test_tabs { BrowserTab, css }
import server/scenarios { checkpoint, wait }
import ./helpers {
  id_of, invited, joined, mailed_code, mails_to, opens_account, restart_with_mail, sell, signed_in,
}
import ./main { play }
import ./people
import ./roster
import ./subscriptions

with scenarios

fn sell_by_form(email: Str) -> BrowserTab {
  tab = signed_in("admin").open_tab("/subscriptions/new")
  tab.type("Customer's name", "Mrs. Okafor")
  tab.type(css("input[name=email]"), email)
  tab.type("Delivery address", "4 Elm St")
  tab.click("Record payment")
  tab
}

const waiting = "Mail isn't set up, so the invitation to ann@example.com is waiting."

test "without mail, a sale to a new address is saved, and says that its invitation is waiting"
    with test_tabs {
  play(() => {
    restart_with_mail(false)
    tab = sell_by_form("ann@example.com")
    expect tab.is_visible("Paid for 12 bouquets")
    expect tab.screen().contains(waiting)
    tab.click("Invite again")
    expect tab.is_visible("This site can't send email yet.")
  })
}

test "however an address is entered, a newcomer is invited or the florist is told" with test_tabs {
  (has_mail, is_new, is_added_later) = (each(true, false), each(true, false), each(true, false))
  play(() => {
    if not is_new { _ = joined("ann") }
    restart_with_mail(has_mail)
    since = checkpoint()
    tab = sell_by_form(if is_added_later { "" } else { "ann@example.com" })
    if is_added_later {
      expect not tab.screen().contains("is waiting")
      tab.click("Manage")
      tab.click("Change name or email")
      tab.type("Email", "ann@example.com")
      tab.click("Save")
    }

    expect tab.screen().contains(waiting) == (is_new and mails_to("ann", since).is_empty())
    restart_with_mail(true)
    tab.reload()
    expect mails_to("ann", since).size == if is_new { 1 } else { 0 }
    expect not tab.screen().contains(waiting)
    expect tab.screen().contains("has yet to accept") == is_new
  })
}

test "a florist invites a customer again from their subscription, which ends the earlier link"
    with test_tabs {
  play(() => {
    ((florist, _), since) = (invited("flo", :florist), checkpoint())
    id = sell("ann", 2)
    (earlier, tab) = (mailed_code("ann", since), florist.open_tab("/subscriptions/{id}"))
    tab.click("Invite again")
    expect tab.is_visible("A new invitation is on its way to ann@example.com.")
    expect mails_to("ann", since).size == 2
    expect not opens_account(earlier) and opens_account(mailed_code("ann", since))
    expect florist.send(Server.customers.invite_again(id)) fails e
      and e.message == "They've already accepted."
  })
}

test "a florist can't use a sale to invite a disabled account or another florist again" {
  play(() => {
    ((florist, _), admin) = (invited("flo", :florist), signed_in("admin"))
    admin.send(Server.people.invite("bo", "bo@example.com", :florist))
    (his, cys) = (sell("bo", 2), sell("cy", 2))
    admin.send(Server.people.set_disabled(id_of(admin, "cy"), true))
    wait(8 * 24h)
    since = checkpoint()
    expect florist.send(Server.customers.invite_again(his)) fails e and e.kind is :forbidden
    expect florist.send(Server.customers.invite_again(cys)) fails e
      and e.message == "Their account is disabled. Enable it under People first."
    expect mails_to("bo", since).is_empty() and mails_to("cy", since).is_empty()
  })
}

// ## Picking someone on the sale form

const name_field = "Customer's name"

fn email_in(tab: BrowserTab) -> Text { tab.value(css("input[name=email]")) }

fn suggestions(tab: BrowserTab) -> List<Text> { tab.texts(css("[role=option]")) }

fn pick(tab: BrowserTab, name: Str) {
  tab.type(name_field, name)
  tab.click(css("[role=option]"))
}

test "typing over a name that was picked clears its email, but not one that was typed"
    with test_tabs {
  play(() => {
    (ann, florist) = (joined("ann"), signed_in("admin"))
    tab = florist.open_tab("/subscriptions/new")
    pick(tab, "ann")
    expect email_in(tab) == "ann@example.com"
    tab.type(name_field, "Bo Jones")
    expect email_in(tab) == ""
    tab.type("Delivery address", "4 Elm St")
    tab.click("Record payment")
    expect florist.send(Server.roster.all()).map(it => it.customer)
      == [Customer { name: "Bo Jones" }]
    expect ann.send(Server.subscriptions.mine()).is_empty()

    tab.visit("/subscriptions/new")
    tab.type(css("input[name=email]"), "bo@example.com")
    tab.type(name_field, "Bo Jones")
    expect email_in(tab) == "bo@example.com"
  })
}

test "a suggestion says so if its account has no subscription" with test_tabs {
  play(() => {
    (_, _) = (joined("ann"), sell("annie", 1))
    tab = signed_in("admin").open_tab("/subscriptions/new")
    tab.type(name_field, "ann")
    expect suggestions(tab)
      == ["ann (ann@example.com) No subscription", "annie (annie@example.com)"]
    _ = sell("ann", 1)
    wait(5s)
    expect suggestions(tab) == ["ann (ann@example.com)", "annie (annie@example.com)"]
  })
}

type Entry = pick_ann | pick_cy | type_name | type_email | retype_email | reload | leave_and_return

test "the sale form never has an email but one that was typed or is for the name picked"
    with test_tabs {
  set_time_limit(5m)
  seed = each(1..=12)
  play(() => {
    _ = (joined("ann"), joined("cy"))
    tab = signed_in("admin").open_tab("/subscriptions/new")
    var rng = random.new(seed), typed = "", picked: Text? = none
    for step in 0..25 {
      entry = Entry.all[rng.below(Entry.all.size)]
      match entry {
        :pick_ann | :pick_cy => {
          name = if entry is :pick_ann { "ann" } else { "cy" }
          pick(tab, name)
          (typed, picked) = ("", "{name}@example.com")
        }
        :type_name => {
          tab.type(name_field, "Bo {step}")
          picked = none
        }
        :type_email | :retype_email => {
          (typed, picked) =
            (if entry is :type_email { "bo@example.com" } else { email_in(tab) }, none)
          for text in ["x", typed] { tab.type(css("input[name=email]"), text) }
        }
        :reload | :leave_and_return => {
          if entry is :reload {
            tab.reload()
          } else {
            tab.click("Closures")
            tab.back()
          }

          // The page doesn't always put back what was entered.
          if email_in(tab) == "" { (typed, picked) = ("", none) }
        }
      }

      expect email_in(tab) == (picked else typed)
    }
  })
}
