// The rules that every change has to pass, whichever mutation, job or sign-up made it. If one is
// broken, nothing is saved. ./rules has the test for each, and state.tests breaks each on purpose.
part of state

pub State is saved_state.Stored {
  keeps_members = true
  keeps_jobs = true
  staff_role = Role.florist.rank()  // The lowest rank for an export that takes `Staff`.

  // Each rule is checked at every save. `proved require kept` also proves that no change breaks it.
  fn rules(before: State, after: State, edit tx: saved_state.Tx) {
    // A new table won't compile until it's listed here. Give it a rule, if it needs one.
    State {
      shop: _,
      former_days: _,
      closures: _,
      names: _,
      subscriptions: _,
      unmailed: _,
      reinvited: _,
    } = after

    is_florist = tx.role >= Role.florist.rank()
    (old_almanac, old_closures) = (before.almanac(tx.now), before.all_closures())

    tx.guard_rule(
      "only a florist can set someone else's name",
      is_florist or rules.edits_only_own_name(before, after, tx.user_id),
    )

    tx.guard_rule(
      "only a florist can change their list of those who weren't mailed",
      rules.edits_only_own_unmailed(before, after, tx.user_id, is_florist),
    )

    var kept = tx.keeps_rule(
      "only a florist can change the shop's settings",
      is_florist or rules.keeps_the_settings(before, after),
    )
    proved require kept

    kept = tx.keeps_rule(
      "no round is deleted, and no two share a day",
      rules.keeps_rounds_apart(before, after),
    )
    proved require kept

    kept = tx.keeps_rule(
      "only a florist can close or reopen a round, and only up to its delivery day",
      rules.edits_only_coming_closures(before, after, old_almanac, is_florist),
    )
    proved require kept

    kept = tx.keeps_rule(
      "a customer can edit only their own subscription, and can't add or remove one",
      is_florist or rules.edits_only_own_subscriptions(before, after, tx.user_id),
    )
    proved require kept

    kept = tx.keeps_rule(
      "a run is on one of the shop's rounds, and a week that's past or marked keeps its round",
      rules.keeps_earlier_rounds(before, after, old_almanac),
    )
    proved require kept

    kept = tx.keeps_rule(
      "a customer can change only their delivery details, and pauses or rounds before their cutoff",
      is_florist or rules.is_open_to_customer(before, after, old_almanac),
    )
    proved require kept

    kept = tx.keeps_rule(
      "a run that gains a trip has at most 20 that aren't over, and none that's long over",
      rules.adds_trips_within_limit(before, after, old_almanac),
    )
    proved require kept

    kept = tx.keeps_rule(
      "a subscription that has had a delivery isn't deleted",
      rules.deletes_no_delivery(before, after),
    )
    proved require kept

    kept = tx.keeps_rule(
      "only a scheduled bouquet is marked, and not before its week",
      rules.marks_only_what_was_due(before, after, old_closures, old_almanac),
    )
    proved require kept

    kept = tx.keeps_rule(
      "a run only sets aside a free week that had no bouquet and is past its cutoff",
      rules.sets_aside_only_empty_weeks(before, after, old_closures, old_almanac),
    )
    proved require kept

    kept = tx.keeps_rule(
      "no bouquet lands on a day that has passed",
      rules.adds_no_past_date(before, after, old_closures, tx.now),
    )
    proved require kept

    kept = tx.keeps_rule(
      "a refund takes no mark, and no bouquet whose day has passed",
      rules.refunds_only_whats_to_come(before, after, old_closures, old_almanac),
    )
    proved require kept

    kept = tx.keeps_rule(
      "new settings move no bouquet into or out of the past",
      rules.settings_keep_the_past(before, after, old_closures, old_almanac, tx.now),
    )
    proved require kept

    kept = tx.keeps_rule(
      "new settings or closures put no bouquet inside a trip",
      rules.new_days_spare_trips(before, after, tx.now),
    )
    proved require kept
  }

  fn invariants(before: State, after: State, edit checks: saved_state.Checks) {
    has_zone = after.shop == before.shop or after.has_a_time_zone()
    checks.guard_rule("the shop's time zone exists", has_zone)
  }
}
