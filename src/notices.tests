import calls { Edit, Seen }
import tasks
import test_tabs
import server/scenarios { checkpoint, kill, set_peer, start, wait }
import ./amendments
import ./closures
import ./helpers {
  customer_named, dates, enter, in_march, joined, mails_to, marking, restart_with_mail, round_on,
  seen, sell, set_rounds, signed_in, week, weeks,
}
import ./main { play }
import ./sales { Plan }
import ./state { Customer, Delivery, Shop }
import ./subscriptions

with scenarios

// Ann, Bo and Cy each have four weekly bouquets, and Cy has no email address. Returns Ann's and
// Bo's.
fn three_customers() -> (Text, Text) {
  _ = (joined("ann"), joined("bo"))
  plan = Plan { bouquets: 4, rhythm: :weekly, first_week: week(0) }
  _ = signed_in("admin")
    .send(Server.sales.start(Customer { name: "cy" }, Delivery { address: "3 Elm St" }, plan, ""))
  (sell("ann", 4), sell("bo", 4))
}

// The week of March 12 is closed, and Bo will be away then. Returns Ann's subscription.
fn closed_on_march_12() -> Text {
  (hers, his) = three_customers()
  signed_in("admin").send(Server.closures.close(weeks(1, 1), ""))
  enter(signed_in("bo"), his, in_march(11, 13))
  hers
}

fn reopen() { signed_in("admin").send(Server.closures.reopen(weeks(1, 1))) }

fn letter(paragraph: Str) -> Text {
  "Twelve Bouquets has changed its deliveries.\n\n{paragraph}\n\nAll your dates are at https://app.example\n"
}

const tell_them = "Not mailed about their new dates, so please tell them yourself:"

test "a customer is mailed when a reopened week brings a bouquet forward" with test_tabs {
  (days, advice) = each(
    (7, "You can pause it until Tuesday, March 9, 2027 at 6 PM, shop time."),
    (9, "Its cutoff has passed, so contact the shop if you can't take it."),
  )
  play(() => {
    _ = closed_on_march_12()
    wait(days * 24h)
    (tab, since) = (signed_in("admin").open_tab("/closures"), checkpoint())
    tab.click("Reopen the week of Mar 12")
    tab.click("Reopen the shop")
    expect mails_to("ann", since) == [
      letter(
        "A bouquet now comes to 1 ann Street on Friday, March 12, 2027, and your run ends on Friday, March 26, 2027. {advice}"
      ),
    ]
    expect mails_to("bo", since).is_empty()
    wait(1m)
    tab.click("Subscriptions")
    expect tab.is_visible("{tell_them} cy.")
  })
}

test "a new delivery day is mailed to everyone, and a new name to nobody" with test_tabs {
  play(() => {
    _ = three_customers()
    (tab, since) = (signed_in("admin").open_tab("/settings"), checkpoint())
    tab.type("Delivery day", "Wednesday")
    tab.click("Save settings")
    expect tab.is_visible("{tell_them} cy.")
    tab.reload()
    tab.type("Shop name", "Fern & Thistle")
    tab.click("Save settings")
    expect tab.is_visible("The settings are saved.") and not tab.screen().contains("mailed")
    for name in ["ann", "bo"] {
      expect mails_to(name, since) == [
        letter(
          "A bouquet now comes to 1 {name} Street on Wednesday, March 3, 2027, and your run ends on Wednesday, March 24, 2027. You can pause it until Tuesday, March 2, 2027 at 6 PM, shop time."
        ),
      ]
    }
  })
}

test "a customer is mailed when a later cutoff brings their renewal forward" {
  play(() => {
    (_, florist, id) = (joined("ann"), signed_in("admin"), sell("ann", 1))
    florist.send(marking(id, 0))
    wait(9 * 24h)
    florist.send(Server.sales.renew(seen(florist, id), 2, ""))
    since = checkpoint()
    set_rounds([round_on(:friday, cutoff_day: :thursday)])
    expect mails_to("ann", since) is [mail] and mail.contains("Street on Friday, March 12")
  })
}

test "a reschedule mails nobody, even if it brings a bouquet forward to tomorrow" {
  play(() => {
    (ann, florist, id) = (joined("ann"), signed_in("admin"), sell("ann", 2, from: 4))
    expect dates(ann, id) == ["April 2", "April 9"]
    wait(3 * 24h)
    (timing, since) = (Seen.of(florist.send(Server.subscriptions.one(id)).timing), checkpoint())
    florist.send(Server.amendments.reschedule(timing, :weekly, week(0)))
    expect dates(ann, id) == ["March 5", "March 12"] and mails_to("ann", since).is_empty()
  })
}

test "without mail, a reopening goes through, names everyone and keeps no notice" with test_tabs {
  play(() => {
    id = closed_on_march_12()
    restart_with_mail(false)
    (tab, since) = (signed_in("admin").open_tab("/closures"), checkpoint())
    tab.click("Reopen Mar 12, 2027")
    tab.click("Reopen the shop")
    expect tab.is_visible("{tell_them} ann and cy.")
    expect dates(signed_in("ann"), id) == ["March 5", "March 12", "March 19", "March 26"]
    restart_with_mail(true)
    wait(1h)
    expect mails_to("ann", since).is_empty()
  })
}

test "a mail that fails is sent after a restart, and says what's true by then" {
  play(() => {
    id = closed_on_march_12()
    wait(5 * 24h)
    set_peer("smtp", :down)
    reopen()
    expect dates(signed_in("ann"), id) == ["March 5", "March 12", "March 19", "March 26"]
    wait(4 * 24h)
    kill()
    set_peer("smtp", :ok)
    since = checkpoint()
    start([])
    wait(20m)
    expect mails_to("ann", since) is [mail] and mail.contains("contact the shop")
  })
}

test "a mail that was held up is dropped if its bouquet has gone, or is someone else's" {
  change = each("close", "delete", "hand over")
  play(() => {
    (id, florist) = (closed_on_march_12(), signed_in("admin"))
    set_peer("smtp", :down)
    reopen()
    match change {
      "close" => florist.send(Server.closures.close(weeks(1, 1), ""))
      "delete" => florist.send(Server.amendments.delete(seen(florist, id)))
      else => {
        to_bo = Edit.of(customer_named("ann"), customer_named("bo"))
        _ = florist.send(Server.amendments.set_customer(id, to_bo))
      }
    }

    since = checkpoint()
    set_peer("smtp", :ok)
    wait(20m)
    expect mails_to("ann", since).is_empty() and mails_to("bo", since).is_empty()
  })
}

test "if two florists reopen a week at the same time, a customer is mailed once" {
  play(() => {
    _ = closed_on_march_12()
    (florist, since) = (signed_in("admin"), checkpoint())
    simulate(only: [], () => {
      _ = tasks.map_index(2, _ => florist.send(Server.closures.reopen(weeks(1, 1))))
    })

    expect mails_to("ann", since).size == 1
  })
}
