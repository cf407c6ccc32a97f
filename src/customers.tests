import test_tabs { BrowserTab, css }
import server/scenarios { checkpoint }
import ./account { joined, signed_in }
import ./main { play, restart_with_mail }
import ./notices { mails_to }

with scenarios

fn sell_by_form(email: Str) -> BrowserTab {
  tab = signed_in("admin").open_tab("/subscriptions/new")
  tab.type("Customer's name", "Mrs. Okafor")
  tab.type(css("input[name=email]"), email)
  tab.type("Delivery address", "4 Elm St")
  tab.click("Record payment")
  tab
}

const waiting = "Mail isn't set up, so the invitation to ann@example.com is waiting."

test "without mail, a sale to a new address is saved, and says that its invitation is waiting"
    with test_tabs {
  play(() => {
    restart_with_mail(false)
    tab = sell_by_form("ann@example.com")
    expect tab.is_visible("Paid for 12 bouquets")
    expect tab.screen().contains(waiting)
  })
}

test "however an address is entered, a newcomer is invited or the florist is told" with test_tabs {
  (has_mail, is_new, is_added_later) = (each(true, false), each(true, false), each(true, false))
  play(() => {
    if not is_new { _ = joined("ann") }
    restart_with_mail(has_mail)
    since = checkpoint()
    tab = sell_by_form(if is_added_later { "" } else { "ann@example.com" })
    if is_added_later {
      expect not tab.screen().contains("is waiting")
      tab.click("Manage")
      tab.click("Change name or email")
      tab.type("Email", "ann@example.com")
      tab.click("Save")
    }

    expect tab.screen().contains(waiting) == (is_new and mails_to("ann", since).is_empty())
    restart_with_mail(true)
    tab.reload()
    expect mails_to("ann", since).size == if is_new { 1 } else { 0 }
    expect not tab.screen().contains(waiting)
  })
}
