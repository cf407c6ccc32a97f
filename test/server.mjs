// What the scripts beside this file need to start the built server, and call it as its page would.
import assert from "node:assert/strict";
import { spawn } from "node:child_process";
import { setTimeout as sleep } from "node:timers/promises";

const { PROGRAM, URL: site } = process.env;
export const admin = { email: "admin@example.com", password: "a-long-test-password" };

export function startServer(stdio, settings = {}) {
  return spawn(PROGRAM, {
    env: { ...process.env, ADMIN_EMAIL: admin.email, ADMIN_PASSWORD: admin.password, ...settings },
    stdio,
    timeout: 300_000,
  });
}

export async function waitForServer() {
  for (let tries = 0; tries < 300; tries++) {
    if (await fetch(`${site}/healthz`).then((reply) => reply.ok, () => false)) return;
    await sleep(100);
  }
  assert.fail("The server didn't start.");
}

// Returns a function that makes one person's calls, and throws if one is refused.
export function newBrowser() {
  let cookie = "";
  return async (name, args = {}) => {
    const reply = await fetch(`${site}/_calls/${name}`, {
      method: "POST",
      headers: { "content-type": "application/json", origin: site, cookie },
      body: JSON.stringify(args),
    });
    const body = await reply.text();
    assert(reply.ok, `${name}: ${reply.status} ${body}`);
    cookie = reply.headers.getSetCookie().map((line) => line.split(";")[0]).join("; ") || cookie;
    return body && JSON.parse(body);
  };
}

export function plusDays(date, days) {
  return new Date(Date.parse(date) + days * 86_400_000).toISOString().slice(0, 10);
}

// A time zone in which it's about noon, so that the day can't end while a script runs.
export function zoneAtNoon() {
  const behind = new Date().getUTCHours() - 12;
  return `Etc/GMT${behind < 0 ? "" : "+"}${behind}`;
}
