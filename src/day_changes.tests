import calls { ExportCall }
import random
import tasks
import test_tabs { BrowserTab, css }
import zone
import server/scenarios { TestClient, checkpoint, kill, start, wait }
import ./board
import ./calendar { Timetable, Weekday }
import ./closures
import ./deliveries { Mark }
import ./helpers {
  change_day, date, date_of, dates, enter, fridays, in_march, joined, lists, mailed, mails_to,
  marking, offices, offices_on, restart_with_mail, round_on, seen, sell, set_rounds, signed_in,
  sunday_then_monday, switch_to, tiles, tuesdays, two_rounds, week, weeks,
}
import ./main { play }
import ./pauses
import ./roster
import ./sales
import ./state { Round }
import ./subscriptions
import ./trips

with scenarios

const thursdays: RoundId = 2

const unoffered_thursdays = Round {
  timetable: Timetable { delivery_day: :thursday, cutoff_day: :monday, cutoff_hour: 12 },
  is_offered: false,
}

// Asks for this day of March, whether or not it's listed.
fn changing(id: Str, day: Int, round: RoundId) -> ExportCall<()> {
  choice = DayChoice {
    id,
    week: week((day - 1) / 7),
    round,
    date: date_of(day - 1),
    is_usual: false,
  }

  Server.day_changes.change(Seen.of(choice))
}

fn refusal(client: TestClient, call: ExportCall<()>) -> Text {
  client.send(call) catch e { return e.message }
  "It was accepted."
}

fn offered_days(client: TestClient, id: Str, number: Int) -> List<Text> {
  client.send(Server.day_changes.other_days(id, week(number))).choices
    .map(it => deadlines.day_text(it.date))
}

fn changed_days(client: TestClient, id: Str) -> List<Text> {
  slots = client.send(Server.subscriptions.one(id)).slots
  slots.filter(it => it.is_changed).map(it => deadlines.day_text(it.date))
}

fn counts(number: Int) -> List<Int> {
  signed_in("admin").send(Server.board.outlook()).coming[number].rounds.map(it => it.count)
}

test "a customer changes one of their own days, and changes it back" {
  play(() => {
    ((hers, his, _), ann, since) = (two_rounds(), signed_in("ann"), checkpoint())
    change_day(ann, hers, 2, tuesdays)
    expect dates(ann, hers) == ["March 5", "March 12", "March 16", "March 26"]
    expect changed_days(ann, hers) == ["March 16"] and counts(2) == [2, 1]
    expect signed_in("admin").send(Server.roster.all())[0].round is :friday

    change_day(ann, hers, 2, fridays)
    expect dates(ann, hers) == ["March 5", "March 12", "March 19", "March 26"]
    expect changed_days(ann, hers).is_empty() and counts(2) == [1, 2]
    expect mailed(since).is_empty()

    expect ann.send(Server.day_changes.other_days(his, week(2))) fails e and e.kind is :not_found
    expect ann.send(changing(his, 19, fridays)) fails e and e.kind is :not_found
  })
}

test "a florist's change of day is mailed, and a renewal comes on the usual day" {
  play(() => {
    ((_, his, _), florist, since) = (two_rounds(), signed_in("admin"), checkpoint())
    change_day(florist, his, 3, fridays)
    expect dates(florist, his) == ["March 2", "March 9", "March 16", "March 26"]
    expect mails_to("bo", since)[0]
      .contains("on Friday, March 26, 2027, and your run ends on Friday, March 26, 2027.")
    florist.send(Server.sales.renew(seen(florist, his), 2, ""))
    expect dates(florist, his)[3..] == ["March 26", "March 30", "April 6"]
    expect mailed(since) == ["bo"]
  })
}

test "a changed day survives a pause, a restart and a resumption" {
  play(() => {
    ((hers, _, _), ann) = (two_rounds(), signed_in("ann"))
    change_day(ann, hers, 2, tuesdays)
    ann.send(Server.pauses.pause(hers, weeks(2, 2)))
    expect dates(ann, hers) == ["March 5", "March 12", "March 26", "April 2"]
    kill()
    start([])
    ann.send(Server.pauses.resume(hers, weeks(2, 2)))
    expect dates(ann, hers) == ["March 5", "March 12", "March 16", "March 26"]
  })
}

test "a changed day stays with its week while the run doesn't reach that far" {
  play(() => {
    ((hers, _, _), ann) = (two_rounds(), signed_in("ann"))
    ann.send(Server.pauses.pause(hers, weeks(1, 1)))
    change_day(ann, hers, 4, tuesdays)
    ann.send(Server.pauses.resume(hers, weeks(1, 1)))
    expect dates(ann, hers) == ["March 5", "March 12", "March 19", "March 26"]
    ann.send(Server.pauses.pause(hers, weeks(1, 2)))
    expect dates(ann, hers) == ["March 5", "March 26", "March 30", "April 9"]
  })
}

test "closures go by a changed day's round" {
  play(() => {
    ((hers, _, cys), florist) = (two_rounds(), signed_in("admin"))
    change_day(signed_in("ann"), hers, 2, tuesdays)
    florist.send(Server.closures.close(weeks(2, 2), "", rounds: [fridays]))
    expect dates(florist, hers) == ["March 5", "March 12", "March 16", "March 26"]
    expect dates(florist, cys) == ["March 5", "March 12", "March 26", "April 2"]
    expect refusal(florist, changing(hers, 19, fridays)) == "The shop is closed on March 19."
    florist.send(Server.closures.close(weeks(2, 2), "", rounds: [tuesdays]))
    expect dates(florist, hers) == ["March 5", "March 12", "March 26", "April 2"]
  })
}

test "trips go by a changed day's date" {
  play(() => {
    ((hers, _, _), ann) = (two_rounds(), signed_in("ann"))
    change_day(ann, hers, 2, tuesdays)
    enter(ann, hers, in_march(18, 20))
    expect dates(ann, hers) == ["March 5", "March 12", "March 16", "March 26"]
    expect offered_days(ann, hers, 2).is_empty()
    for client in [copy ann, signed_in("admin")] {
      expect refusal(client, changing(hers, 19, fridays)) == "March 19 is during a trip."
    }

    enter(ann, hers, in_march(15, 17))
    expect dates(ann, hers) == ["March 5", "March 12", "March 26", "April 2"]
  })
}

test "new settings move a changed day with its round, and refuse a choice listed before them" {
  play(() => {
    ((hers, _, _), ann, since) = (two_rounds(), signed_in("ann"), checkpoint())
    change_day(ann, hers, 2, tuesdays)
    set_rounds([Round {}, offices_on(:wednesday)])
    expect ann.send(changing(hers, 23, tuesdays)) fails e and e.code == "changed_elsewhere"
    expect dates(ann, hers) == ["March 5", "March 12", "March 17", "March 26"]
    expect mailed(since) == ["ann", "bo"]
  })
}

test "only a florist can choose a round that isn't offered, and a later switch replaces it" {
  play(() => {
    ((hers, _, _), ann, florist) = (two_rounds(), signed_in("ann"), signed_in("admin"))
    set_rounds([Round {}, offices, unoffered_thursdays])
    expect offered_days(ann, hers, 2) == ["March 16"]
    expect offered_days(florist, hers, 2) == ["March 16", "March 18"]
    expect refusal(ann, changing(hers, 18, thursdays)) == "The shop isn't offering that round."
    expect refusal(florist, changing(hers, 18, 3)) == "There's no such round."
    change_day(florist, hers, 2, thursdays)
    expect dates(ann, hers) == ["March 5", "March 12", "March 18", "March 26"]
    switch_to(ann, hers, tuesdays)
    expect dates(ann, hers) == ["March 5", "March 9", "March 16", "March 23"]
    expect changed_days(ann, hers).is_empty()
  })
}

test "a customer can go back to the round that they're usually on that week, offered or not" {
  play(() => {
    ((hers, _, _), ann) = (two_rounds(), signed_in("ann"))
    wait(5 * 24h + 4h)  // It's too late to join March 9, so her switch starts on March 16.
    switch_to(ann, hers, tuesdays)
    set_rounds([Round { is_offered: false }, offices, offices_on(:sunday)])
    change_day(ann, hers, 1, 2)
    expect offered_days(ann, hers, 1) == ["March 12"] and offered_days(ann, hers, 2) == ["March 21"]
    change_day(ann, hers, 1, fridays)
    change_day(ann, hers, 2, 2)
    expect dates(ann, hers) == ["March 5", "March 12", "March 21", "March 23"]
    shown = ann.send(Server.subscriptions.one(hers))
    expect shown.round == tuesdays and shown.round_starts == date("2027-03-16")
  })
}

test "a change of day needs both cutoffs ahead for a customer, and both days for a florist" {
  play(() => {
    ((hers, his, cys), florist) = (two_rounds(), signed_in("admin"))
    too_late = "The cutoff for March 2 has passed, so only the shop can change that week."
    expect refusal(signed_in("ann"), changing(hers, 2, tuesdays)) == too_late
    expect refusal(signed_in("bo"), changing(his, 5, fridays)) == too_late
    change_day(florist, hers, 0, tuesdays)
    wait(2 * 24h)
    for call in [changing(his, 5, fridays), changing(cys, 2, tuesdays)] {
      expect refusal(florist, call) == "March 2 has already passed."
    }

    expect lists(florist) == ["2027-03-02: ann bo", "2027-03-05: cy"]
  })
}

test "only a bouquet that's still to come can be changed, however far ahead" {
  outcome = each(Mark.delivered, Mark.missed)
  play(() => {
    ((hers, _, _), florist) = (two_rounds(), signed_in("admin"))
    florist.send(marking(hers, 0, outcome))
    florist.send(Server.pauses.pause(hers, weeks(1, 260)))
    expect refusal(florist, changing(hers, 2, tuesdays))
      == "The bouquet for March 5 has already been marked."
    expect refusal(florist, changing(hers, 9, tuesdays))
      == "There's no bouquet scheduled for March 12."
    change_day(signed_in("ann"), hers, 262, tuesdays)
    expect changed_days(florist, hers) == ["March 9"]  // In 2032.
  })
}

test "a trip takes over the week before, if a florist's change puts its cutoff ahead again" {
  play(() => {
    (id, ann, florist) = (sunday_then_monday(), signed_in("ann"), signed_in("admin"))
    florist.send(Server.closures.close(weeks(0, 0), ""))
    wait(3 * 24h)
    expect ann.send(Server.trips.add(id, in_march(7, 7))) == [date("2027-03-07")]
    change_day(florist, id, 1, 0)

    // A week that it's too late to resume stays paused, but only if the trip had taken it.
    wait(3 * 24h)
    ann.send(Server.trips.cancel(id, in_march(7, 7)))
    florist.send(Server.closures.reopen(weeks(0, 0)))
    expect dates(ann, id) == ["March 14"]
  })
}

test "a change that races a closure and a trip never leaves a bouquet on that day" {
  play(() => {
    ((hers, _, _), ann, florist) = (two_rounds(), signed_in("ann"), signed_in("admin"))
    simulate(only: [], () => {
      replies = tasks.map_index(3, turn => match turn {
        0 => ann.post_call(changing(hers, 16, tuesdays))
        1 => ann.post_call(Server.trips.add(hers, in_march(15, 17)))
        else => florist.post_call(Server.closures.close(weeks(2, 2), "", rounds: [tuesdays]))
      })

      expect replies[1].status() == 200 and replies[2].status() == 200
      expect dates(ann, hers).join(", ")
        == if replies[0].status() == 200 {
          "March 5, March 12, March 26, April 2"
        } else {
          "March 5, March 12, March 19, March 26"
        }
    })
  })
}

// ## Through the page

test "a customer chooses a day by its date, sees it as changed, and takes it back" with test_tabs {
  play(() => {
    _ = two_rounds()
    set_rounds([Round {}, offices, unoffered_thursdays, offices_on(:monday)])
    tab = signed_in("ann").open_tab("/")
    tab.click("Change day for Mar 5")
    expect tab.is_visible("The bouquet for Friday, Mar 5 can't go out on any other day that week.")
    tab.click("Cancel")

    tab.click("Change day for Mar 19")
    expect tab.texts(css("dialog .day")) == ["Monday, Mar 15", "Tuesday, Mar 16"]
    tab.click("Tuesday, Mar 16")
    expect tab.count(css("dialog .day")) == 0
    expect tab.is_visible("That bouquet now comes on Tuesday, Mar 16.")
    expect tiles(tab)
      == ["Mar 5: Bouquet 1", "Mar 12: Bouquet 2", "Mar 16: Bouquet 3", "Mar 26: Bouquet 4"]
    expect tab.texts(css(".slot .changed")) == ["Changed to Tuesday"]
    expect tab.has_text(css(".slot:nth-child(3)"), "Changed to Tuesday")
    expect tab.texts(css(".eyebrow")) == ["Every week · Fridays"]

    tab.click("Change day for Mar 16")
    expect tab.texts(css("dialog .day")) == ["Monday, Mar 15", "Friday, Mar 19 (usual day)"]
    tab.click("Friday, Mar 19 (usual day)")
    expect tiles(tab)[2] == "Mar 19: Bouquet 3" and tab.count(css(".slot .changed")) == 0
  })
}

fn reasons(tab: BrowserTab) -> List<Text> { tab.texts(css("dialog .ruled-out li")) }

test "“Change day” says why each other day can't be chosen, but not of a round that's hidden"
    with test_tabs {
  play(() => {
    ((hers, _, _), ann, florist) = (two_rounds(), signed_in("ann"), signed_in("admin"))
    set_rounds([Round {}, offices, unoffered_thursdays])
    florist.send(Server.closures.close(weeks(2, 2), "", rounds: [tuesdays]))
    enter(ann, hers, in_march(22, 24))
    wait(5 * 24h + 4h)
    tab = ann.open_tab("/")
    for (day, reason) in [
      (12, "The cutoff for Tuesday, Mar 9 has passed."),
      (19, "The shop is closed on Tuesday, Mar 16."),
      (26, "Tuesday, Mar 23 is inside your trip."),
    ] {
      tab.click("Change day for Mar {day}")
      expect reasons(tab) == [reason] and tab.count(css("dialog .day")) == 0
      expect not tab.screen().contains("Thursday")
      tab.click("Cancel")
    }

    office = florist.open_tab("/subscriptions/{hers}")
    office.click("Change day for Mar 12")
    expect office.texts(css("dialog .day")) == ["Tuesday, Mar 9", "Thursday, Mar 11"]
    expect reasons(office).is_empty()
  })
}

// Ann's bouquet is on Sunday, March 14, and can be changed until that morning. Each other day has
// a round, whose cutoff is at noon two days before it.
test "each day that someone may know of is either offered or given a reason that's true"
    with test_tabs {
  set_time_limit(5m)
  seed = each(1..=16)
  play(() => {
    var rng = random.new(seed)
    days = List.filled_by(6, i => 8 + i)
    (hidden, closed) = (days.filter(_ => rng.below(4) == 0), days.filter(_ => rng.below(4) == 0))
    (leaves, today, is_florist) = (8 + rng.below(6), 6 + rng.below(7), seed % 2 == 0)
    returns = min(leaves + rng.below(3), 13)
    sundays = round_on(:sunday, cutoff_day: :sunday)
    set_rounds(
      [sundays] + days.map(day => Round {
        timetable: Timetable {
          delivery_day: weekday_of(day),
          cutoff_day: weekday_of(day - 2),
          cutoff_hour: 12,
        },
        is_offered: not hidden.has(day),
      })
    )

    (ann, florist, id) = (joined("ann"), signed_in("admin"), sell("ann", 1, from: 1))
    for day in closed {
      florist.send(Server.closures.close(weeks(1, 1), "", rounds: [day - 7]))
    }

    enter(ann, id, in_march(leaves, returns))
    wait((today - 1) * 24h + 4h)
    tab = (if is_florist { florist } else { ann }).open_tab("/subscriptions/{id}")
    tab.click("Change day for Mar 14")

    (offered, given) = (tab.texts(css("dialog .day")), reasons(tab))
    known = days.filter(day => is_florist or not hidden.has(day))
    expect offered.size + given.size == known.size
    for day in known {
      name = zone.format("%A, Mar %-d", date_of(day - 1).start_of_day())
      var true_reasons = List<Text>()
      if day < today { true_reasons.push("{name} has already passed.") }
      if day - 2 <= today and not is_florist {
        true_reasons.push("The cutoff for {name} has passed.")
      }

      if closed.has(day) { true_reasons.push("The shop is closed on {name}.") }
      if leaves <= day <= returns {
        true_reasons.push("{name} is inside {if is_florist { "their" } else { "your" }} trip.")
      }

      expect if true_reasons.is_empty() {
        offered.has(name)
      } else {
        true_reasons.any(it => given.has(it))
      }
    }
  })
}

fn weekday_of(day_of_march: Int) -> Weekday { Weekday.all[(day_of_march - 1) % 7] }

test "a florist changes a day, hears if that can't be mailed, and marks it with its new round"
    with test_tabs {
  play(() => {
    (_, his, _) = two_rounds()
    restart_with_mail(false)
    florist = signed_in("admin")
    page = florist.open_tab("/subscriptions/{his}")
    page.click("Change day for Mar 23")
    page.click("Friday, Mar 26")
    expect page.screen().contains("please tell them yourself: bo.")
    expect page.count(css("dialog .day")) == 0 and not page.is_visible("Cancel")
    page.close()

    wait(25 * 24h)
    tab = florist.open_tab("/week")
    expect tab.has_text(css("#round-0 li:nth-child(2)"), "Changed to Friday")
    tab.click("Mark all delivered for Friday, Mar 26")
    tab.click("Mark them")
    expect lists(florist) == ["2027-03-23: ", "2027-03-26: ann bo cy"]
    expect tab.texts(css("#round-0 .status")) == ["Delivered", "Delivered", "Delivered"]
  })
}

test "changing next week's day can bring this week's cutoff forward" with test_tabs {
  play(() => {
    set_rounds([
      Round { timetable: Timetable { cutoff_day: :thursday } },
      Round {
        timetable: Timetable { delivery_day: :monday, cutoff_day: :wednesday, cutoff_hour: 12 },
      },
    ])
    (ann, id) = (joined("ann"), sell("ann", 4))
    tab = ann.open_tab("/")
    expect tab.has_text(css(".cutoff"), "until Thursday, Mar 4 at 6:00")
    tab.click("Change day for Mar 12")
    tab.click("Monday, Mar 8")
    expect tab.has_text(css(".cutoff"), "until Wednesday, Mar 3 at 12:00")
    tab.close()

    wait(2 * 24h + 4h)
    pausing = Server.pauses.pause(id, weeks(0, 0))
    expect refusal(ann, pausing)
      == "The cutoff for March 5 has passed, so only the shop can change that week."
    signed_in("admin").send(pausing)
    expect dates(ann, id) == ["March 8", "March 19", "March 26", "April 2"]
  })
}

test "a customer whose cutoff passes while they're choosing a day is told why" with test_tabs {
  play(() => {
    (hers, _, _) = two_rounds()
    wait(5 * 24h + 2h + 58m)
    tab = signed_in("ann").open_tab("/")
    tab.click("Change day for Mar 12")
    wait(2m)
    tab.click("Tuesday, Mar 9")
    expect tab.screen().contains("The cutoff for March 9 has passed")
    expect dates(signed_in("ann"), hers) == ["March 5", "March 12", "March 19", "March 26"]
  })
}

test "“Change day” is only beside “Pause”, and only with several rounds" with test_tabs {
  play(() => {
    (ann, id) = (joined("ann"), sell("ann", 2))
    ann.send(Server.pauses.pause(id, weeks(1, 1)))
    wait(2 * 24h)
    tab = ann.open_tab("/")
    expect tab.texts(css(".slot button")) == ["Resume", "Pause"]
    set_rounds([Round {}, offices])
    tab.reload()
    expect tab.texts(css(".slot button")) == ["Resume", "Pause", "Change day"]
  })
}
