#!/usr/bin/env node
// Runs a year that's far larger than a real one through the built server: 12 layers with 40
// reinsurers each, and 200 storms. It checks the statements against sums that are worked out here.
import assert from "node:assert/strict";
import { spawn } from "node:child_process";
import { randomUUID } from "node:crypto";
import { mkdtempSync, rmSync } from "node:fs";
import { tmpdir } from "node:os";
import { join } from "node:path";
import { setTimeout as sleep } from "node:timers/promises";

const { PROGRAM, URL } = process.env;
const MILLION = 1_000_000;
const lead = { email: "lead@example.com", password: "a-long-test-password" };
const layers = Array.from({ length: 12 }, (_, i) => ({
  name: `Layer ${i + 1}`,
  bottom: (i + 1) * 50 * MILLION,
  top: (i + 2) * 50 * MILLION,
  annual_limit: 2_000 * MILLION,
  premium: 24_999_999 - i,
  rates: [200, 0, 150, 100, 33],
  is_pro_rata: i % 2 === 0,
}));

// The dates are out of order, and the losses aren't round.
const storms = Array.from({ length: 200 }, (_, i) => ({
  name: `Storm ${i}`,
  date: new Date(Date.UTC(2024, 0, 1 + ((i * 37) % 365))).toISOString().slice(0, 10),
  loss: (i * 123_456_789) % (700 * MILLION),
}));

let cookie = "";
let slowest = 0;

async function call(name, args) {
  const start = performance.now();
  const reply = await fetch(`${URL}/_calls/${name}`, {
    method: "POST",
    headers: { "content-type": "application/json", "idempotency-key": randomUUID(), origin: URL, cookie },
    body: JSON.stringify(args),
  });
  const body = await reply.text();
  assert.equal(reply.status, 200, `${name}: ${body}`);
  cookie = reply.headers.get("set-cookie")?.split(";")[0] ?? cookie;
  slowest = Math.max(slowest, performance.now() - start);
  return JSON.parse(body);
}

async function waitForServer() {
  for (let tries = 0; tries < 300; tries++) {
    if (await fetch(`${URL}/healthz`).then((reply) => reply.ok, () => false)) return;
    await sleep(100);
  }
  throw new Error("the server didn't start");
}

// What a reinsurer that has 2.5% of every layer owes.
function expectedOwed() {
  let owed = 0;
  for (const layer of layers) {
    let left = layer.annual_limit;
    for (const { loss } of storms.toSorted((a, b) => a.date.localeCompare(b.date))) {
      const paid = Math.min(left, Math.max(0, Math.min(loss, layer.top) - layer.bottom));
      left -= paid;
      owed += Math.floor(paid / 40);
    }
  }
  return owed;
}

// The reinstatement premiums that it's due.
function expectedDue() {
  let due = 0n;
  for (const { bottom, top, annual_limit, premium, rates, is_pro_rata } of layers) {
    const width = top - bottom;
    let bought = 0;
    for (const { loss, date } of storms.toSorted((a, b) => a.date.localeCompare(b.date))) {
      const end = Math.min(annual_limit - width, bought + Math.min(loss, top) - bottom);
      let rated = 0;
      while (bought < end) {
        const piece = Math.min(end - bought, width - (bought % width));
        rated += piece * (rates[Math.floor(bought / width)] ?? rates.at(-1));
        bought += piece;
      }
      const days = is_pro_rata ? (Date.parse("2025-01-01") - Date.parse(date)) / 86_400_000 : 366;
      due += (BigInt(premium) * BigInt(rated) * BigInt(days)) / BigInt(100 * width * 366) / 40n;
    }
  }
  return Number(due);
}

function typedLayer(layer, shares) {
  const { bottom, top, annual_limit, premium } = layer;
  return { ...layer, bottom: `${bottom}`, top: `${top}`, annual_limit: `${annual_limit}`, premium: `${premium}`, shares };
}

// Its statement and the sum of its notices both have to come to the expected amounts.
async function checkAmounts(whose) {
  const { statement } = await call("statements/get", whose);
  const dues = statement.stakes.flatMap((stake) => stake.dues);
  assert.equal(dues.reduce((sum, due) => sum + due.owed, 0), expectedOwed());
  assert.equal(dues.reduce((sum, due) => sum + due.premium_due, 0), expectedDue());
  const shifts = (await call("statements/updates", { ...whose, count: 1000 })).flatMap((it) => it.shifts);
  assert.equal(shifts.reduce((sum, shift) => sum + shift.after - shift.before, 0), expectedOwed());
  assert.equal(shifts.reduce((sum, shift) => sum + shift.premium_after - shift.premium_before, 0), expectedDue());
}

async function runYear() {
  await call("account/sign_in", lead);
  const details = { insurer: "Large Mutual", name: "Wind", first_day: "2024-01-01", currency: "usd" };
  const program_id = await call("programs/create", { details });
  const shares = [];
  for (let i = 0; i < 40; i++) {
    shares.push({ reinsurer_id: await call("reinsurers/add", { name: `Re ${i}` }), percent: 2.5 });
  }
  for (const layer of layers) {
    await call("layer_terms/add", { program_id, typed: typedLayer(layer, shares) });
  }
  for (const storm of storms) {
    await call("estimates/enter", { program_id, estimate: { ...storm, loss: `${storm.loss}` } });
  }

  const last = { program_id, reinsurer_id: shares.at(-1).reinsurer_id };
  await checkAmounts(last);
  assert.equal((await call("history/latest", { program_id, count: 20 })).newest.length, 20);

  const renamed = { ...details, insurer: "Larger Mutual" };
  await call("programs/update", { id: program_id, details: { was: details, now: renamed } });
  const { newest } = await call("history/latest", { program_id, count: 1000 });
  assert.equal(newest.length, storms.length + 1);
  assert.deepEqual(newest[0].movements, []);

  for (const [insurer, count] of [[renamed.insurer, shares.length], ["Another Mutual", 0]]) {
    const next_year = { ...details, insurer, first_day: "2025-01-01" };
    const id = await call("programs/create", { details: next_year, renews: program_id });
    const copy = await call("programs/get", { id });
    assert.deepEqual(copy.layers.map((layer) => layer.shares.length), layers.map(() => count));
  }

  // Each of these moves every reinsurer's premium for dozens of storms.
  for (const [i, { id }] of (await call("programs/get", { id: program_id })).layers.entries()) {
    const was = typedLayer(layers[i], shares);
    layers[i].premium -= 7 * MILLION;
    await call("layer_terms/update", { program_id, id, change: { was, now: typedLayer(layers[i], shares) } });
  }
  await checkAmounts(last);
  const told = (await call("statements/updates", { ...last, count: layers.length })).reverse();
  assert.deepEqual(
    told.map(({ headline, layer }) => [headline, layer.changed[1].terms.reinstatement.premium]),
    layers.map(({ name, premium }) => [`${name} was changed`, premium]),
  );
  console.log(`The slowest call took ${Math.round(slowest)} ms.`);
}

const data = mkdtempSync(join(tmpdir(), "large-year-"));
const env = { ...process.env, DATA: data, ADMIN_EMAIL: lead.email, ADMIN_PASSWORD: lead.password };
const server = spawn(PROGRAM, { env, stdio: "ignore", timeout: 300_000 });
const hasStopped = new Promise((resolve) => server.on("exit", resolve));
try {
  await waitForServer();
  await runYear();
} finally {
  server.kill();
  await hasStopped;
  rmSync(data, { recursive: true });
}
