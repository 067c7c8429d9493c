import assert from "node:assert/strict";
import { spawn } from "node:child_process";
import { once } from "node:events";
import { mkdtempSync, rmSync } from "node:fs";
import { createServer } from "node:net";
import { tmpdir } from "node:os";
import { setTimeout as sleep } from "node:timers/promises";

const port = await freePort();
const origin = `http://127.0.0.1:${port}`;
const login = { email: "admin@example.com", password: "a-long-password" };
let cookie = "";

async function freePort() {
  const listener = createServer().listen(0, "127.0.0.1");
  await once(listener, "listening");
  const { port } = listener.address();
  await once(listener.close(), "close");
  return port;
}

async function waitUntilUp() {
  for (let tries = 0; tries < 300; tries++) {
    if (await fetch(`${origin}/healthz`).then((reply) => reply.ok, () => false)) return;
    await sleep(100);
  }
  assert.fail("the server didn't start");
}

async function call(name, args) {
  const headers = { "content-type": "application/json", origin, cookie };
  const reply = await fetch(`${origin}/_calls/${name}`, { method: "POST", headers, body: JSON.stringify(args) });
  const text = await reply.text();
  assert.ok(reply.ok, `${name}: ${reply.status} ${text}`);
  cookie ||= reply.headers.getSetCookie().map((line) => line.split(";")[0]).join("; ");
  return text && JSON.parse(text);
}

async function driveForTenYears() {
  await call("account/sign_in", login);
  const van_id = await call("vans/add", { details: { name: "Red" }, miles: 400_000 });
  const today = (await call("fleet/one", { id: van_id })).plan.trend.newest.date;
  const day = (offset) => new Date(Date.parse(today) + offset * 86_400_000).toISOString().slice(0, 10);
  for (let ago = 3_650; ago > 0; ago--) {
    await call("readings/add", { van_id, miles: 400_000 - ago * 100, date: day(-ago) });
  }

  const last_done = { date: day(-50), miles: 395_000 };
  await call("jobs/add", { van_id, details: { name: "Oil", every_miles: 6_000, every_months: 6, last_done } });
  console.time("planning");
  const [van] = await call("fleet/list", {});
  console.timeEnd("planning");
  assert.equal(van.plan.proposal.date, day(10));
  assert.equal((await call("readings/list", { van_id })).length, 3_651);
  return { van_id, day };
}

async function changeSettings(changes) {
  const was = await call("fleet_settings/get", {});
  await call("fleet_settings/update", { change: { was, now: { ...was, ...changes } } });
}

// 120 vans with the longest names all ask for one day at once.
async function fillOneDay(date) {
  await changeSettings({ vans_per_day: 99 });
  const vans = [];
  for (let number = 100; number < 220; number++) {
    const name = `${"🚐".repeat(57)}${number}`;
    vans.push({ name, van_id: await call("vans/add", { details: { name }, miles: 0 }) });
  }

  const booking = { date, job_ids: [], message: "🔧".repeat(200) };
  const replies = await Promise.allSettled(vans.map(({ van_id }) => call("bookings/add", { van_id, booking })));
  const booked = vans.filter((_, i) => replies[i].status === "fulfilled");
  assert.equal(booked.length, 99);
  for (const { reason } of replies.filter((reply) => reply.status === "rejected")) {
    assert.ok(booked.every(({ name }) => reason.message.includes(name)), reason.message);
  }
}

async function addJobs(van_id, day) {
  const last_done = { date: day(-50), miles: 395_000 };
  for (let number = 1; number < 500; number++) {
    await call("jobs/add", { van_id, details: { name: `Job ${number}`, every_miles: 6_000 + number, last_done } });
  }
}

// This moves the visit as far as it can go.
async function shutSixDays(day) {
  const weekday = (offset) => new Date(day(offset)).toLocaleDateString("en", { weekday: "long", timeZone: "UTC" });
  await changeSettings({ shut_days: [5, 6, 7, 8, 9, 10].map((offset) => weekday(offset).toLowerCase()) });
  console.time("planning around shut days");
  const [{ plan: { proposal } }] = await call("fleet/list", {});
  console.timeEnd("planning around shut days");
  assert.deepEqual([proposal.date, proposal.placement, proposal.jobs.length], [day(4), { moved_from: day(10) }, 500]);
}

// Yesterday's reading was short of every job's miles, and today's is far past them.
async function passEveryJob(van_id, day) {
  const id = await call("readings/add", { van_id, miles: 500_000, date: day(0) });
  console.time("planning overdue jobs");
  const [{ plan: { forecasts } }] = await call("fleet/list", {});
  console.timeEnd("planning overdue jobs");
  assert.deepEqual(forecasts.map(({ due }) => due.date), Array(500).fill(day(-1)));
  await call("readings/remove", { van_id, id });
}

async function bookEveryJob(van_id, day) {
  const job_ids = (await call("jobs/list", { van_id })).map((job) => job.id);
  console.time("booking, planning and recording");
  await call("bookings/add", { van_id, booking: { date: day(8), job_ids } });
  const [{ plan }] = await call("fleet/list", {});
  assert.ok(!plan.proposal);
  const seen_jobs = job_ids.map((id) => plan.forecasts.find(({ job }) => job.id === id).job);
  const report = { date: day(0), miles: 400_000, job_ids };
  await call("visits/record_booked", { van_id, seen_booking: plan.booking, seen_jobs, report });
  console.timeEnd("booking, planning and recording");
  assert.ok(!(await call("fleet/one", { id: van_id })).plan.booking);
}

const folder = mkdtempSync(`${tmpdir()}/one-trip-`);
const env = { ...process.env, PORT: port, DATA: `${folder}/data`, ADMIN_EMAIL: login.email, ADMIN_PASSWORD: login.password };
const server = spawn(process.argv[2], { env, stdio: "ignore", timeout: 300_000 });
const exited = once(server, "exit");
try {
  await waitUntilUp();
  const { van_id, day } = await driveForTenYears();
  await fillOneDay(day(365));
  await addJobs(van_id, day);
  await shutSixDays(day);
  await passEveryJob(van_id, day);
  await bookEveryJob(van_id, day);
} finally {
  server.kill();
  await exited;
  rmSync(folder, { recursive: true });
}
