// A shop with several rounds.
import calls { Edit }
import test_tabs { css }
import server/scenarios { Checkpoint, checkpoint, wait }
import ./account { joined, signed_in }
import ./calendar { Timetable, Weekday }
import ./main { play }
import ./notices { mails_to }
import ./rota { RoundId }
import ./sales { sell }
import ./shop
import ./state { Round, Shop }
import ./subscriptions { dates, figures }

with scenarios

pub const fridays: RoundId = 0
pub const tuesdays: RoundId = 1

pub const offices = Round {
  timetable: Timetable { delivery_day: :tuesday, cutoff_day: :saturday, cutoff_hour: 12 },
}

pub fn set_rounds(rounds: [Round]) {
  florist = signed_in("admin")
  saved = florist.send(Server.shop.settings())
  _ = florist.send(Server.shop.update(Edit.of(saved, Shop { ..saved, rounds })))
}

pub fn offices_on(delivery_day: Weekday, is_offered: Bool = true) -> Round {
  Round { timetable: Timetable { ..offices.timetable, delivery_day }, is_offered }
}

// Ann and Cy have four bouquets on Fridays, and Bo has four on Tuesdays. Returns Ann's, Bo's and
// Cy's subscriptions.
pub fn two_rounds() -> (Text, Text, Text) {
  _ = (joined("ann"), joined("bo"), joined("cy"))
  set_rounds([Round {}, offices])
  (sell("ann", 4), sell("bo", 4, round: tuesdays), sell("cy", 4))
}

// Who of the three has been mailed, with a name for each mail.
pub fn mailed(since: Checkpoint) -> List<Text> {
  ["ann", "bo", "cy"].flat_map(name => mails_to(name, since).map(_ => Text(name)))
}

test "a round moves to a day that's free, and only its customers' dates change" {
  play(() => {
    ((hers, his, _), florist, since) = (two_rounds(), signed_in("admin"), checkpoint())
    expect set_rounds([Round {}, offices_on(:friday)]) fails e
      and e.message == "Two rounds can't go out on the same day."
    set_rounds([Round {}, offices_on(:wednesday)])
    set_rounds([Round {}, offices_on(:wednesday, is_offered: false)])
    expect dates(florist, his) == ["March 3", "March 10", "March 17", "March 24"]
    expect dates(florist, hers) == ["March 5", "March 12", "March 19", "March 26"]
    expect mailed(since) == ["bo"]
  })
}

test "each round keeps its own past, and is only held up by its own unmarked bouquets" {
  play(() => {
    ((hers, his, _), florist) = (two_rounds(), signed_in("admin"))
    wait(2 * 24h)  // It's Wednesday, March 3.
    expect set_rounds([Round {}, offices_on(:thursday)]) fails e
      and e.message.contains("make the bouquets for March 2 due again")
    set_rounds([Round { timetable: Timetable { delivery_day: :saturday } }, offices_on(:monday)])
    wait(7 * 24h)
    expect dates(florist, his) == ["March 2", "March 8", "March 15", "March 22"]
    expect dates(florist, hers) == ["March 6", "March 13", "March 20", "March 27"]
  })
}

test "a shop can have seven rounds, can't delete one, and can only sell those that it has" {
  play(() => {
    expect sell("ann", 1, round: tuesdays) fails e and e.message == "There's no such round."
    set_rounds(Weekday.all.map(day => offices_on(day)))
    expect dates(signed_in("admin"), sell("ann", 1, round: 6)) == ["March 7"]
    expect set_rounds([Round {}]) fails e and e.message.contains("can't be deleted")
  })
}

// ## Through the page

test "a florist adds a round, and stops offering it" with test_tabs {
  play(() => {
    florist = signed_in("admin")
    tab = florist.open_tab("/settings")
    expect not tab.is_visible("Offered to customers")
    for _ in 0..2 { tab.click("Add a round") }
    tab.click("Remove this round")
    tab.type(css(".round:last-of-type [name=delivery_day]"), "Friday")
    tab.click("Save settings")
    expect tab.is_visible("Two rounds can't go out on the same day.")
    tab.type(css(".round:last-of-type [name=delivery_day]"), "Tuesday")
    tab.type(css(".round:last-of-type [name=cutoff_day]"), "Saturday")
    tab.type(css(".round:last-of-type [name=cutoff_hour]"), "12")
    tab.click("Save settings")
    expect florist.send(Server.shop.settings()).rounds == [Round {}, offices]
    expect not tab.is_visible("Remove this round")

    tab.click(css(".round:last-of-type [type=checkbox]"))
    tab.click("Save settings")
    expect florist.send(Server.shop.settings()).rounds.map(it => it.is_offered) == [true, false]
  })
}

test "a shop's only round can be offered again" with test_tabs {
  play(() => {
    set_rounds([Round { is_offered: false }])
    florist = signed_in("admin")
    tab = florist.open_tab("/settings")
    tab.click("Offered to customers")
    tab.click("Save settings")
    expect florist.send(Server.shop.settings()).rounds == [Round {}]
  })
}

test "a sale chooses a round, even one that isn't offered, and the list shows it" with test_tabs {
  play(() => {
    tab = signed_in("admin").open_tab("/subscriptions/new")
    expect tab.count(css("[name=round]")) == 0
    _ = two_rounds()
    set_rounds([Round {}, offices_on(:tuesday, is_offered: false)])
    tab.reload()
    tab.type("Customer's name", "di")
    tab.type("Delivery address", "4 Elm St")
    expect figures(tab) == ["Mar 5, 2027", "May 21, 2027"]
    tab.type("Round", "Tuesdays (not offered)")
    expect figures(tab) == ["Mar 9, 2027", "May 25, 2027"]
    tab.type("Starting", "Tuesday, Mar 2")
    tab.click("Record payment")
    expect figures(tab) == ["12", "0", "12", "May 18, 2027"]

    tab.click("Manage")
    tab.click("Reschedule")
    tab.type("Starting", "Tuesday, Mar 16")
    tab.click("Save")
    expect figures(tab) == ["12", "0", "12", "Jun 1, 2027"]
    tab.click("Subscriptions")
    expect tab.texts(css("td:nth-child(3)")) == ["Fridays", "Tuesdays", "Fridays", "Tuesdays"]
  })
}
