#!/usr/bin/env node
// Runs the built server with 1,000 subscriptions of the largest size, and checks the florist's lists
// and the changes that go through every subscription.
import assert from "node:assert/strict";
import { admin, newBrowser, plusDays, startServer, waitForServer, zoneAtNoon } from "./server.mjs";

const server = startServer("ignore");
const call = newBrowser();

async function timed(name, args) {
  console.time(name);
  const result = await call(name, args);
  console.timeEnd(name);
  return result;
}

try {
  await waitForServer();
  await call("account/sign_in", admin);
  const [{ first_open }] = await call("sales/start_weeks");
  const first_week = first_open + 1;
  for (let number = 0; number < 1000; number++) {
    await call("sales/start", {
      customer: { name: `Customer ${number}` },
      delivery: { address: "a".repeat(200), notes: "n".repeat(300) },
      plan: { bouquets: 104, rhythm: number % 4 ? "weekly" : "every_other_week", first_week },
      note: "",
    });
  }
  await call("closures/close", { span: { first: first_week + 2, last: first_week + 2 }, reason: "" });

  const { coming } = await timed("board/outlook");
  const counts = coming.filter(({ week }) => week >= first_week).map(({ count }) => count);
  assert.deepEqual(counts.slice(0, 5), [1000, 750, 0, 750, 1000]);
  const roster = await timed("roster/all");
  assert.equal(roster.length, 1000);
  assert.equal((await timed("roster/renewals")).running_out.length, 0);

  await timed("closures/reopen", { span: { first: first_week + 2, last: first_week + 2 } });
  assert.equal((await timed("notices/unmailed")).length, 1000);

  // Everyone leaves on a Saturday, for nearly five years.
  const lastAtHome = coming.find(({ week }) => week === first_week + 4);
  const trip = { from: plusDays(lastAtHome.date, 1), through: plusDays(lastAtHome.date, 1700) };
  for (const { id } of roster) await call("trips/add", { id, trip });

  // With delivery on Sunday, the upcoming week has always begun, so its bouquets can be marked.
  const settings = await call("shop/settings");
  const time_zone = zoneAtNoon();
  const rounds = [{ timetable: { ...settings.rounds[0].timetable, delivery_day: "sunday" } }];
  await timed("shop/update", { change: { was: settings, now: { ...settings, time_zone, rounds } } });
  const onSundays = (await timed("board/outlook")).coming.filter(({ week }) => week >= first_week);
  assert.deepEqual(onSundays.slice(0, 5).map(({ count }) => count), [1000, 750, 1000, 750, 0]);
  const { week } = await call("board/week_of");
  const ids = roster.map(({ id }) => id);
  for (const id of ids) {
    const { timing } = await call("subscriptions/one", { id });
    await call("amendments/reschedule", { seen: timing, rhythm: "weekly", first_week: week });
  }
  await timed("deliveries/mark", { ids, week, round: 0, outcome: "delivered" });
  assert.equal((await call("board/outlook")).coming[0].rounds[0].delivered, 1000);

  // The shop adds six rounds, spreads its customers over all seven, and closes for five years.
  const saved = await call("shop/settings");
  const days = ["sunday", "monday", "tuesday", "wednesday", "thursday", "friday", "saturday"];
  const seven = days.map((delivery_day) => ({ timetable: { delivery_day }, is_offered: false }));
  await timed("shop/update", { change: { was: saved, now: { ...saved, rounds: seven } } });
  console.time("1,000 switches");
  for (const [number, id] of ids.entries()) {
    await call("switches/switch_round", { seen: await call("switches/plan", { id, round: number % 7 }) });
  }
  console.timeEnd("1,000 switches");
  const next = (await timed("board/outlook")).coming[1];
  const byDay = [143, 143, 143, 143, 143, 142, 143];
  assert.deepEqual([next.count, next.rounds.map(({ count }) => count)], [1000, byDay]);
  const lists = (await timed("board/week_of", { day: next.date })).rounds;
  assert.deepEqual(lists.map(({ stops }) => stops.length), byDay);

  // Everyone takes the next week's bouquet on the first other day, and ten do so with all the rest.
  async function changeDay(id, week) {
    const [seen] = (await call("day_changes/other_days", { id, week })).choices;
    await call("day_changes/change", { seen });
  }
  console.time("1,000 changes of day");
  for (const id of ids) await changeDay(id, week + 2);
  console.timeEnd("1,000 changes of day");
  for (const id of ids.slice(0, 10)) {
    const { slots } = await call("subscriptions/one", { id });
    const later = slots.filter((slot) => slot.status === "scheduled" && slot.week > week + 2);
    for (const slot of later) await changeDay(id, slot.week);
    const changed = await call("subscriptions/one", { id });
    assert.equal(changed.slots.filter((slot) => slot.is_changed).length, 102);
  }
  const { rounds: afterChanges } = (await timed("board/outlook")).coming[2];
  assert.deepEqual(afterChanges.map(({ count }) => count), [857, 143, 0, 0, 0, 0, 0]);

  const span = { first: week + 1, last: week + 260 };
  await timed("closures/close", { span, reason: "r".repeat(60) });
  await timed("closures/reopen", { span, rounds: [1, 2] });
  assert.equal((await timed("board/outlook")).coming[1].count, 286);
  assert.equal((await timed("board/week_of", { day: next.date })).rounds.length, 2);
  assert.equal((await timed("closures/upcoming")).length, 1);
  assert.equal((await timed("roster/all")).length, 1000);
} finally {
  server.kill();
}
