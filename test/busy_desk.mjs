#!/usr/bin/env node
// Fills the built server with approvals and waiting requests, and then loads the approvers' screens.
import assert from "node:assert/strict";
import { spawn } from "node:child_process";
import { once } from "node:events";
import { setTimeout as sleep } from "node:timers/promises";

const { PROGRAM, URL: site } = process.env;
const password = "a-long-password";
const approvedCount = 2_000;
const waitingCount = 25_000;

async function post(cookie, name, body = {}) {
  const reply = await fetch(new URL(`/_calls/${name}`, site), {
    method: "POST",
    headers: { cookie, "content-type": "application/json", "idempotency-key": crypto.randomUUID() },
    body: JSON.stringify(body),
    signal: AbortSignal.timeout(10_000),
  }).catch((cause) => assert.fail(`${name}: ${cause}`));
  const text = await reply.text();
  assert(reply.ok, `${name}: ${reply.status} ${text}`);
  const cookies = reply.headers.getSetCookie().map((it) => it.split(";")[0]);
  return { result: JSON.parse(text), cookie: cookies.join("; ") };
}

// Each start adds a director, which gives us two accounts without any mail.
async function withDirector(email, work) {
  const env = { ...process.env, ADMIN_EMAIL: email, ADMIN_PASSWORD: password };
  const server = spawn(PROGRAM, { env, stdio: "ignore", timeout: 300_000 });
  const exited = once(server, "exit");
  try {
    while (!(await fetch(new URL("/healthz", site)).catch(() => null))?.ok) {
      assert.equal(server.exitCode ?? server.signalCode, null, "the server didn't start");
      await sleep(50);
    }
    return await work((await post("", "account/sign_in", { email, password })).cookie);
  } finally {
    server.kill();
    await exited;
  }
}

const asker = await withDirector("ann@example.com", async (cookie) => {
  const department_id = (await post(cookie, "departments/add", { name: "Design" })).result;
  const [{ id, details }] = (await post(cookie, "people/list")).result;
  const change = { was: details, now: { ...details, department_id } };
  await post(cookie, "people/update", { id, change });
  return cookie;
});

const ask = (n) => post(asker, "asking/ask", { supplier: `Shop ${n}`, amount: 1, reason: "Paper" });

await withDirector("dee@example.com", async (approver) => {
  for (let n = 0; n < approvedCount; n++) {
    const seen = { id: (await ask(n)).result, total: 1, limit: 1_000 };
    await post(approver, "deciding/approve", { seen });
  }
  for (let n = 0; n < waitingCount; n += 50) {
    await Promise.all(Array.from({ length: 50 }, (_, i) => ask(n + i)));
  }

  const queue = (await post(approver, "queue/waiting")).result;
  assert.equal(queue.length, waitingCount);
  assert.equal(queue.filter((it) => it.case.total === 2).length, approvedCount);
  // Over a thousand of the approved suppliers' names begin with this one's.
  const referred = queue.filter((it) => it.referral.with_lookalikes);
  assert.deepEqual(referred.map((it) => it.request.supplier), ["Shop 1"]);
  const { id, total } = queue[0].case;
  assert.equal((await post(approver, "review/one", { id })).result.tally.case.total, total);
  assert.equal((await post(approver, "totals/overview")).result.standings.length, waitingCount);
  const ledger = (await post(approver, "ledger/page", { query: {} })).result;
  assert.equal(ledger.total, approvedCount + waitingCount);
});
