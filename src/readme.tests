// Follows the steps under “Try it” in README.md. Change the two together.
import test_tabs { css, open_tab }
import zone
import server/scenarios { wait }
import ./helpers { date_of, figures, sign_in_by_form, tiles }
import ./main { play }

fn short(day: Int) -> Text { zone.format("%b %-d", date_of(day).start_of_day()) }

test "the README's example runs as shown, on any day of the week" with scenarios, test_tabs {
  days_later = each(0..7)
  play(() => {
    wait(days_later * 24h)

    // From Wednesday on, a sale starts in the next week.
    fridays = List.filled_by(6, i => 7 * i + if days_later < 2 { 4 } else { 11 })
    tab = open_tab("/")
    sign_in_by_form(tab, "admin", "a-password")

    tab.click("Subscriptions")
    tab.click("New subscription")
    tab.type("Customer's name", "Ann")
    tab.type("Delivery address", "4 Elm St")
    tab.type("Bouquets paid for", "4")
    tab.click("Record payment")
    expect tab.texts(css(".slot h3")) == fridays[..4].map(short)

    tab.click("Closures")
    tab.click("Close the week of {short(fridays[1])}")
    tab.click("Close the shop")
    tab.click("Subscriptions")
    tab.click("Ann")
    expect figures(tab) == ["4", "0", "4", "{short(fridays[4])}, 2027"]

    tab.click("Pause for a trip")
    tab.type("First day away", "{date_of(fridays[1])}")
    tab.type("Last day away", "{date_of(fridays[2])}")
    tab.click("Pause these dates")
    captions = ["Bouquet 1", "Shop closed", "Paused", "Bouquet 2", "Bouquet 3", "Bouquet 4"]
    expect tiles(tab) == List.filled_by(6, i => "{short(fridays[i])}: {captions[i]}")

    tab.click("To make")
    first = tab.texts(css(".forecast small")).find(short(fridays[0])) else panic("it has no bar")
    expect tab.texts(css(".amount"))[first..first + 6] == ["1", "Closed", "0", "1", "1", "1"]
    tab.click("{short(fridays[2])}: 0 bouquets")
    expect tab.texts(css(".count")) == ["0 bouquets"] and tab.texts(css(".skipped li")) == ["Ann"]
  })
}
