import test_tabs { open_tab }
import server/scenarios { TestClient, anonymous }
import ./account { join_by_form }
import ./deadlines
import ./main { play }

with scenarios

// The days of the bouquets that haven't been delivered. Each reading also checks that none is lost.
pub fn dates(client: TestClient, id: Str) -> List<Text> {
  shown = client.send(Server.subscriptions.one(id))
  to_come = shown.slots.filter(slot => slot.status is :scheduled | :unmarked)
  delivered = shown.slots.count(slot => slot.status is :delivered)
  expect delivered + to_come.size == shown.payments.sum(payment => payment.bouquets)
  to_come.map(slot => deadlines.day_text(slot.date))
}

test "someone who has only just joined has no bouquets yet" with test_tabs {
  play(() => {
    tab = open_tab("/")
    join_by_form(tab, "ann")
    expect tab.is_visible("No bouquets yet")
    expect anonymous().send(Server.subscriptions.mine()) fails e and e.kind is :signed_out
  })
}
