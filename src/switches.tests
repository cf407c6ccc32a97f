import tasks
import test_tabs { css }
import server/scenarios { checkpoint, wait }
import ./board
import ./closures
import ./deliveries { Mark }
import ./helpers {
  date, dates, enter, fridays, in_march, joined, lists, mailed, mails_to, marking, offices,
  offices_on, restart_with_mail, seen, sell, set_rounds, signed_in, sunday_then_monday, switch_to,
  tiles, tuesdays, two_rounds, week, weeks,
}
import ./main { play }
import ./pauses
import ./sales
import ./state { Round }
import ./subscriptions
import ./trips

with scenarios

test "a customer's switch waits for the new round's first open week, and mails nobody" {
  play(() => {
    ((hers, _, _), ann, since) = (two_rounds(), signed_in("ann"), checkpoint())
    switch_to(ann, hers, tuesdays)
    expect dates(ann, hers) == ["March 5", "March 9", "March 16", "March 23"]
    expect mailed(since).is_empty()
    next_week = signed_in("admin").send(Server.board.outlook()).coming[1]
    expect next_week.count == 3 and next_week.rounds.map(it => it.count) == [2, 1]
  })
}

test "a customer's switch waits a week longer once the new round's next cutoff has passed" {
  play(() => {
    ((hers, _, _), ann) = (two_rounds(), signed_in("ann"))
    wait(5 * 24h + 4h)
    switch_to(ann, hers, tuesdays)
    expect dates(ann, hers) == ["March 5", "March 12", "March 16", "March 23"]
    expect ann.send(Server.subscriptions.one(hers)).slots[0].status is :unmarked
  })
}

test "nobody can switch someone else's subscription, or see what that would do" {
  play(() => {
    ((_, his, _), ann) = (two_rounds(), signed_in("ann"))
    shown = signed_in("bo").send(Server.switches.plan(his, fridays))
    expect ann.send(Server.switches.plan(his, fridays)) fails e and e.kind is :not_found
    expect ann.send(Server.switches.switch_round(Seen.of(shown))) fails e and e.kind is :not_found
  })
}

test "the old round's cutoff holds a customer back, but not a florist, whose switch is mailed" {
  does_bo_go_first = each(true, false)
  play(() => {
    ((_, his, _), bo, since) = (two_rounds(), signed_in("bo"), checkpoint())
    if does_bo_go_first {
      switch_to(bo, his, fridays)
      expect dates(bo, his) == ["March 2", "March 12", "March 19", "March 26"]
    }

    switch_to(signed_in("admin"), his, fridays)
    expect dates(bo, his) == ["March 5", "March 12", "March 19", "March 26"]
    expect mailed(since) == ["bo"]
    expect mails_to("bo", since)[0]
      .contains("on Friday, March 5, 2027, and your run ends on Friday, March 26, 2027.")
  })
}

test "a florist's switch leaves a week alone once either day has passed" {
  play(() => {
    ((hers, his, _), florist) = (two_rounds(), signed_in("admin"))
    wait(2 * 24h)
    switch_to(florist, his, fridays)
    switch_to(florist, hers, tuesdays)
    expect dates(florist, his) == ["March 2", "March 12", "March 19", "March 26"]
    expect lists(florist) == ["2027-03-02: bo", "2027-03-05: ann cy"]
  })
}

test "a marked bouquet keeps its date and its round, and Undo returns it there" {
  outcome = each(Mark.delivered, Mark.missed)
  play(() => {
    ((_, his, _), florist) = (two_rounds(), signed_in("admin"))
    florist.send(marking(his, 0, outcome, tuesdays))
    switch_to(florist, his, fridays)
    expect lists(florist) == ["2027-03-02: bo", "2027-03-05: ann cy"]
    florist.send(Server.deliveries.unmark(his, week(0), outcome))
    expect dates(florist, his) == ["March 2", "March 12", "March 19", "March 26"]
  })
}

test "trips follow a switch, and a week that's paused on its own stays paused" {
  play(() => {
    ((hers, _, _), ann) = (two_rounds(), signed_in("ann"))
    enter(ann, hers, in_march(15, 17))
    ann.send(Server.pauses.pause(hers, weeks(3, 3)))
    expect dates(ann, hers) == ["March 5", "March 12", "March 19", "April 2"]
    switch_to(ann, hers, tuesdays)
    expect dates(ann, hers) == ["March 5", "March 9", "March 30", "April 6"]
    switch_to(ann, hers, fridays)
    expect dates(ann, hers) == ["March 5", "March 12", "March 19", "April 2"]
  })
}

test "a resumed week escapes a trip after a switch, even if that trip wasn't pausing it" {
  play(() => {
    ((hers, _, cys), ann, cy) = (two_rounds(), signed_in("ann"), signed_in("cy"))
    enter(ann, hers, in_march(15, 17))
    enter(cy, cys, in_march(15, 17))
    ann.send(Server.pauses.pause(hers, weeks(2, 2)))
    ann.send(Server.pauses.resume(hers, weeks(2, 2)))
    switch_to(ann, hers, tuesdays)
    switch_to(cy, cys, tuesdays)
    expect dates(ann, hers) == ["March 5", "March 9", "March 16", "March 23"]
    expect dates(cy, cys) == ["March 5", "March 9", "March 23", "March 30"]
  })
}

test "a switch keeps the run's rhythm, and escapes the old round's closure" {
  play(() => {
    ((hers, _, _), ann) = (two_rounds(), signed_in("ann"))
    other = sell("ann", 3, :every_other_week)
    signed_in("admin").send(Server.closures.close(weeks(3, 3), "", rounds: [fridays]))
    for id in [hers, other] { switch_to(ann, id, tuesdays) }
    expect dates(ann, hers) == ["March 5", "March 9", "March 16", "March 23"]
    expect dates(ann, other) == ["March 5", "March 16", "March 30"]
  })
}

test "only a florist can switch to a round that isn't offered" {
  play(() => {
    ((hers, _, _), ann) = (two_rounds(), signed_in("ann"))
    set_rounds([Round {}, offices_on(:wednesday)])
    shown = ann.send(Server.switches.plan(hers, tuesdays))
    set_rounds([Round {}, offices_on(:wednesday, is_offered: false)])
    expect ann.send(Server.switches.switch_round(Seen.of(shown))) fails e
      and e.message == "The shop isn't offering that round."
    expect switch_to(ann, hers, 2) fails e and e.message == "There's no such round."
    switch_to(signed_in("admin"), hers, tuesdays)
    expect dates(ann, hers) == ["March 3", "March 10", "March 17", "March 24"]
  })
}

test "a switch is refused if a cutoff has passed since its dates were shown" {
  play(() => {
    ((hers, _, _), ann) = (two_rounds(), signed_in("ann"))
    wait(5 * 24h + 2h + 58m)
    shown = ann.send(Server.switches.plan(hers, tuesdays))
    wait(2m)
    expect ann.send(Server.switches.switch_round(Seen.of(shown))) fails e
      and e.code == "changed_elsewhere"
    expect dates(ann, hers) == ["March 5", "March 12", "March 19", "March 26"]
  })
}

test "a florist's switch gives a late renewal the week that's open on its new round" {
  play(() => {
    (_, florist, id) = (two_rounds(), signed_in("admin"), sell("bo", 1, round: tuesdays))
    florist.send(marking(id, 0, round: tuesdays))
    wait(7 * 24h)
    florist.send(Server.sales.renew(seen(florist, id), 1, ""))
    expect dates(florist, id) == ["March 16"]
    switch_to(florist, id, fridays)
    expect dates(florist, id) == ["March 12"]
  })
}

test "a cutoff that's later than the next week's closes with that one" {
  play(() => {
    (id, ann) = (sunday_then_monday(), signed_in("ann"))
    expect ann.send(Server.subscriptions.one(id)).next_cutoff?.date == date("2027-03-03")
    wait(3 * 24h)
    expect ann.send(Server.pauses.pause(id, weeks(0, 0))) fails e and e.message.contains("cutoff")
    expect ann.send(Server.switches.plan(id, 0)).starts == date("2027-03-21")
  })
}

test "a florist who moves a bouquet doesn't push it into a trip that's past its cutoff" {
  change = each("pause", "trip", "close")
  play(() => {
    (id, ann, florist) = (sunday_then_monday(), signed_in("ann"), signed_in("admin"))
    wait(3 * 24h)
    enter(ann, id, in_march(8, 9))
    match change {
      "pause" => florist.send(Server.pauses.pause(id, weeks(0, 0)))
      "trip" => enter(florist, id, in_march(7, 7))
      else => florist.send(Server.closures.close(weeks(0, 0), ""))
    }

    expect dates(ann, id) == ["March 15"]
  })
}

test "a switch that races a trip and a closure goes through as it was shown, or not at all" {
  play(() => {
    ((hers, _, _), ann, florist) = (two_rounds(), signed_in("ann"), signed_in("admin"))
    switching =
      Server.switches.switch_round(Seen.of(ann.send(Server.switches.plan(hers, tuesdays))))
    simulate(only: [], () => {
      replies = tasks.map_index(3, turn => match turn {
        0 => ann.post_call(switching)
        1 => ann.post_call(Server.trips.add(hers, in_march(15, 17)))
        else => florist.post_call(Server.closures.close(weeks(3, 3), "", rounds: [tuesdays]))
      })

      expect replies[1].status() == 200 and replies[2].status() == 200
      expect dates(ann, hers).join(", ")
        == if replies[0].status() == 200 {
          "March 5, March 9, March 30, April 6"
        } else {
          "March 5, March 12, March 19, March 26"
        }
    })
  })
}

// ## Through the page

test "a customer sees the new dates and end, and then switches" with test_tabs {
  play(() => {
    _ = two_rounds()
    set_rounds([Round {}, offices, offices_on(:thursday), offices_on(:monday, is_offered: false)])
    tab = signed_in("ann").open_tab("/")
    expect tab.texts(css(".eyebrow")) == ["Every week · Fridays"]
    tab.click("Switch round")
    expect tab.texts(css("dialog option")) == ["Tuesdays", "Thursdays"]
    expect tab.texts(css("dialog .alert p")) == [
      "The switch starts with the round of Tuesday, Mar 9.",
      "The dates will be Mar 5, Mar 9, Mar 16, and Mar 23.",
      "The last bouquet will come on Mar 23, 2027.",
    ]
    tab.type("New round", "Thursdays")
    expect tab.is_visible("The last bouquet will come on Mar 25, 2027.")
    tab.click("Switch")
    expect tiles(tab)
      == ["Mar 5: Bouquet 1", "Mar 11: Bouquet 2", "Mar 18: Bouquet 3", "Mar 25: Bouquet 4"]
    expect tab.texts(css(".eyebrow")) == ["Every week · Thursdays from Mar 11"]
  })
}

test "a customer whose cutoff passes while they're deciding on a switch sees the later dates first"
    with test_tabs {
  play(() => {
    (hers, _, _) = two_rounds()
    wait(5 * 24h + 2h + 58m)
    (ann, tab) = (signed_in("ann"), signed_in("ann").open_tab("/"))
    tab.click("Switch round")
    wait(2m)
    tab.click("Switch")
    expect tab.is_visible("The dates will be Mar 5, Mar 12, Mar 16, and Mar 23.")
    expect dates(ann, hers) == ["March 5", "March 12", "March 19", "March 26"]
    tab.click("Switch")
    expect dates(ann, hers) == ["March 5", "March 12", "March 16", "March 23"]
  })
}

test "a florist brings a switch forward, and is told if that can't be mailed" with test_tabs {
  play(() => {
    (_, his, _) = two_rounds()
    switch_to(signed_in("bo"), his, fridays)
    restart_with_mail(false)
    tab = signed_in("admin").open_tab("/subscriptions/{his}")
    tab.click("Switch round")
    tab.type("New round", "Fridays")
    tab.click("Switch")
    expect tiles(tab)[0] == "Mar 5: Bouquet 1"
    expect tab.screen().contains("please tell them yourself: bo.")
  })
}

test "a shop with one round offers no choice of round" with test_tabs {
  play(() => {
    (ann, id) = (joined("ann"), sell("ann", 2))
    expect not ann.open_tab("/").screen().contains("round")
    tab = signed_in("admin").open_tab("/subscriptions/{id}")
    expect not tab.is_visible("Switch round")
    tab.click("Closures")
    tab.click("Close the week of Mar 5")
    expect not tab.screen().contains("round")
  })
}
