import test_tabs { BrowserTab }
import server/scenarios
import ./account { signed_in }
import ./main { play, restart_with_mail }

with scenarios

fn sell_by_form(email: Str) -> BrowserTab {
  tab = signed_in("admin").open_tab("/subscriptions/new")
  tab.type("Customer's name", "Mrs. Okafor")
  tab.type(test_tabs.css("input[name=email]"), email)
  tab.type("Delivery address", "4 Elm St")
  tab.click("Record payment")
  tab
}

const waiting = "Mail isn't set up, so the invitation to ann@example.com is waiting."

test "without mail, a sale to a new address is saved, and says that its invitation is waiting"
    with test_tabs {
  play(() => {
    restart_with_mail(false)
    tab = sell_by_form("ann@example.com")
    expect tab.is_visible("Paid for 12 bouquets")
    expect tab.screen().contains(waiting)
  })
}
