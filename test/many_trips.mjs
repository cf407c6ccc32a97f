#!/usr/bin/env node
// One customer asks the built server for 8,000 trips, and then pauses and resumes five years. The
// florist's changes must still fit in a request's memory, which only the built server limits.
import assert from "node:assert/strict";
import { setTimeout as sleep } from "node:timers/promises";
import { admin, newBrowser, plusDays, startServer, waitForServer, zoneAtNoon } from "./server.mjs";

const server = startServer("pipe", { SMTP: "log" });
const [florist, ann] = [newBrowser(), newBrowser()];
let printed = "";
for (const stream of [server.stdout, server.stderr]) stream.on("data", (text) => (printed += text));

async function mailedCode() {
  for (let tries = 0; tries < 300; tries++) {
    const link = printed.match(/\/reset#([\w-]+)\W/);
    if (link) return link[1];
    await sleep(100);
  }
  assert.fail("No invitation was printed.");
}

async function changeSettings(changes) {
  const was = await florist("shop/settings");
  await florist("shop/update", { change: { was, now: { ...was, ...changes } } });
}

try {
  await waitForServer();
  await florist("account/sign_in", admin);

  // With delivery on Sunday, the upcoming week has always begun, so its bouquet can be marked.
  await changeSettings({ time_zone: zoneAtNoon(), rounds: [{ timetable: { delivery_day: "sunday" } }] });
  const { week } = await florist("board/week_of");
  const login = { email: "ann@example.com", password: "another-long-password" };
  const id = await florist("sales/start", {
    customer: { name: "Ann", email: login.email },
    delivery: { address: "1 Elm St" },
    plan: { bouquets: 12, rhythm: "weekly", first_week: week },
    note: "",
  });
  await florist("deliveries/mark", { ids: [id], week, round: 0, outcome: "delivered" });
  await ann("reset/set_password", { code: await mailedCode(), password: login.password });
  await ann("account/sign_in", login);

  const today = (await ann("subscriptions/one", { id })).payments[0].date;
  const trips = Array.from({ length: 8000 }, (_, n) => {
    const from = plusDays(today, 30 + (n % 1500));
    return { from, through: plusDays(from, Math.floor(n / 1500)) };
  });
  for (const trip of trips) {
    await ann("trips/add", { id, trip }).catch((error) => assert.match(error.message, /at most 20/));
  }
  const span = { first: week + 1, last: week + 260 };
  await ann("pauses/pause", { id, span });
  await ann("pauses/resume", { id, span });

  const next = { first: week + 1, last: week + 1 };
  await florist("closures/close", { span: next, reason: "" });
  await florist("closures/reopen", { span: next });
  await changeSettings({ name: "Fern" });
  const { balance } = await florist("subscriptions/one", { id });
  await florist("sales/refund", { seen: balance, bouquets: 1, note: "" });
  await florist("deliveries/unmark", { id, week, seen: "delivered" });
  await florist("deliveries/mark", { ids: [id], week, round: 0, outcome: "missed" });

  const shown = await ann("subscriptions/one", { id });
  assert.deepEqual([shown.balance.bought, shown.trips], [11, trips.slice(0, 20)]);
} finally {
  server.kill();
}
