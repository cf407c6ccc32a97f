import test_tabs { open_tab }
import server/scenarios { anonymous }
import ./account { join_by_form }
import ./main { play }

with scenarios

test "someone who has only just joined has no bouquets yet" with test_tabs {
  play(() => {
    tab = open_tab("/")
    join_by_form(tab, "ann")
    expect tab.is_visible("No bouquets yet")
    expect anonymous().send(Server.subscriptions.mine()) fails e and e.kind is :signed_out
  })
}
