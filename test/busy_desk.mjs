#!/usr/bin/env node
// Fills the built server with approvals and waiting requests, and then loads the approvers' screens.
// It then adds invoices and notes, and loads them again after each.
import assert from "node:assert/strict";
import { spawn } from "node:child_process";
import { once } from "node:events";
import { createInterface } from "node:readline";
import { setTimeout as sleep } from "node:timers/promises";

const { PROGRAM, URL: site } = process.env;
const password = "a-long-password";
const approvedCount = 2_000;
const waitingCount = 25_000;
const installmentCount = 200; // overruns that are accepted on one request
const notedCount = 3_000; // requests that get one note, and also the notes that one more gets
const requestsEach = 100; // the most that one person may make in a day

async function post(cookie, name, body = {}) {
  const reply = await fetch(new URL(`/_calls/${name}`, site), {
    method: "POST",
    headers: { cookie, "content-type": "application/json", "idempotency-key": crypto.randomUUID() },
    body: JSON.stringify(body),
    signal: AbortSignal.timeout(10_000),
  }).catch((cause) => assert.fail(`${name}: ${cause}`));
  const text = await reply.text();
  assert(reply.ok, `${name}: ${reply.status} ${text}`);
  const cookies = reply.headers.getSetCookie().map((it) => it.split(";")[0]);
  return { result: JSON.parse(text), cookie: cookies.join("; ") };
}

// Calls `work` for each number below `count`, several at a time.
async function inBatches(count, size, work) {
  const results = [];
  for (let n = 0; n < count; n += size) {
    const length = Math.min(size, count - n);
    results.push(...(await Promise.all(Array.from({ length }, (_, i) => work(n + i)))));
  }
  return results;
}

// The codes in the invitations that the server has printed.
const codes = [];

async function withDirector(work) {
  const email = "dee@example.com";
  const env = { ...process.env, ADMIN_EMAIL: email, ADMIN_PASSWORD: password, SMTP: "log" };
  const server = spawn(PROGRAM, { env, stdio: ["ignore", "ignore", "pipe"], timeout: 300_000 });
  const exited = once(server, "exit");
  createInterface(server.stderr).on("line", (line) => {
    const code = line.match(/http\S+#([\w.-]+)/)?.[1];
    if (code) codes.push(code);
  });
  try {
    while (!(await fetch(new URL("/healthz", site)).catch(() => null))?.ok) {
      assert.equal(server.exitCode ?? server.signalCode, null, "the server didn't start");
      await sleep(50);
    }
    await work((await post("", "account/sign_in", { email, password })).cookie);
  } finally {
    server.kill();
    await exited;
  }
}

// Returns the cookies of this many employees, who are all in one department.
async function hire(director, count) {
  const department_id = (await post(director, "departments/add", { name: "Design" })).result;
  const details = { name: "Ann", department_id };
  const emailOf = (n) => `ann${n}@example.com`;
  await inBatches(count, 10, (n) => post(director, "people/invite", { email: emailOf(n), details }));
  for (const deadline = Date.now() + 60_000; codes.length < count; await sleep(50)) {
    assert(Date.now() < deadline, "the invitations weren't sent");
  }
  await inBatches(count, 4, (n) => post("", "reset/set_password", { code: codes[n], password }));
  const signIn = (n) => post("", "account/sign_in", { email: emailOf(n), password });
  return (await inBatches(count, 4, signIn)).map((it) => it.cookie);
}

await withDirector(async (approver) => {
  const askerCount = (approvedCount + waitingCount) / requestsEach;
  const [latecomer, ...askers] = await hire(approver, 1 + askerCount);
  let askedCount = 0;
  const ask = (n) => {
    const asker = askers[askedCount++ % askers.length];
    return post(asker, "asking/ask", { supplier: `Shop ${n}`, amount: 1, reason: "Paper" });
  };

  const approvedIds = await inBatches(approvedCount, 20, async (n) => {
    const seen = { id: (await ask(n)).result, total: 1, limit: 1_000 };
    await post(approver, "deciding/approve", { seen });
    return seen.id;
  });
  await inBatches(waitingCount, 50, ask);

  const queue = (await post(approver, "queue/waiting")).result;
  assert.equal(queue.length, waitingCount);
  assert.equal(queue.filter((it) => it.case.total === 2).length, approvedCount);
  // Over a thousand of the approved suppliers' names begin with this one's.
  const referred = queue.filter((it) => it.referral.with_lookalikes);
  assert.deepEqual(referred.map((it) => it.request.supplier), ["Shop 1"]);
  const { id, total } = queue[0].case;
  assert.equal((await post(approver, "review/one", { id })).result.review.tally.case.total, total);
  assert.equal((await post(approver, "totals/overview")).result.standings.length, waitingCount);
  const ledger = (await post(approver, "ledger/page", { query: {} })).result;
  assert.equal(ledger.total, approvedCount + waitingCount);

  // A buyer's approval also looks through every supplier for lookalikes.
  const last = (await post(approver, "people/list")).result.at(-1);
  const change = { was: last.details, now: { ...last.details, name: "Bea", role: "buyer" } };
  await post(approver, "people/update", { id: last.id, change });
  const buyer = (await post("", "account/sign_in", { email: last.email, password })).cookie;
  const theirs = (await post(buyer, "queue/waiting")).result.find((it) => it.turn === "yours");
  await post(buyer, "deciding/approve", { seen: theirs.case });

  // One approval is invoiced in many installments, and each of the rest gets an overrun that waits.
  const record = async (request_id, number, amount) =>
    (await post(approver, "invoices/record", { request_id, number, amount })).result;
  const [installed, ...others] = approvedIds.toReversed();
  await record(installed, "Deposit", 1);
  for (let n = 1; n <= installmentCount; n++) {
    const seen = { id: await record(installed, `Part ${n}`, 1), total: 1 + n, limit: 1_000 };
    await post(approver, "overruns/accept", { seen });
  }
  await inBatches(others.length, 20, (n) => record(others[n], "A-1", 3));

  const overruns = (await post(buyer, "queue/waiting")).result.filter((it) => it.overrun);
  assert.equal(overruns.length, others.length);
  await post(buyer, "overruns/accept", { seen: overruns.find((it) => it.turn === "yours").case });
  const { invoicing } = (await post(approver, "review/one", { id: installed })).result;
  assert.equal(invoicing.cost, 1 + installmentCount);
  const latest = { id: invoicing.voidable_id };
  const { tally } = (await post(approver, "review/one_invoice", latest)).result.review;
  assert.equal(tally.excesses.length, installmentCount - 1);
  await post(approver, "invoices/void", { ...latest, reason: "Sent twice" });

  // The buyer has added an approval of 1 and an excess of 2.
  const { standings } = (await post(approver, "totals/overview")).result;
  const approved = standings.reduce((sum, it) => sum + it.approved, 0);
  assert.equal(approved, approvedCount + 1 + 2 + installmentCount - 1);
  const found = (await post(approver, "ledger/page", { query: { search: "deposit" } })).result;
  assert.deepEqual(found.rows.map((it) => it.invoiced), [installmentCount]);

  // Each note is as long as a note can be, with the word that's searched for at its end.
  const addNote = (request_id, start) =>
    post(buyer, "notes/add", { request_id, text: start.padEnd(1_993, " é") + " rebate" });
  const [discussed, ...rest] = (await post(buyer, "queue/waiting")).result
    .filter((it) => it.turn !== "own_request")
    .map((it) => it.request.id);
  await inBatches(notedCount, 50, (n) => addNote(rest[n], rest[n]));
  await inBatches(notedCount, 50, () => addNote(discussed, discussed));

  const checkNotes = (id, { count, excerpt }) => {
    assert.equal(count, id === discussed ? notedCount : 1);
    assert.equal(excerpt.text, `${id.padEnd(80, " é")}…`);
  };
  const noted = (await post(approver, "queue/waiting")).result.filter((it) => it.notes.count > 0);
  assert.equal(noted.length, notedCount + 1);
  for (const it of noted) checkNotes(it.request.id, it.notes);

  const query = { search: "rebate paper", sort: "asked_at", page_size: 1_000 };
  const rebates = (await post(approver, "ledger/page", { query })).result;
  assert.deepEqual([rebates.total, rebates.rows.length], [notedCount + 1, query.page_size]);
  for (const it of rebates.rows) checkNotes(it.id, it.notes);
  const sheet = (await post(approver, "ledger/spreadsheet", { query })).result;
  assert.equal(sheet.trimEnd().split("\n").length, 1 + rebates.total);

  // The approval with all those installments gets as many notes, and each screen has them once.
  await inBatches(notedCount, 50, () => addNote(installed, "Installment"));
  const billed = (await post(approver, "review/one", { id: installed })).result;
  const joining = { supplier: billed.review.request.supplier, amount: 1, reason: "Paper" };
  const later = (await post(latecomer, "asking/ask", joining)).result;
  for (const [name, id] of [["one", later], ["one_invoice", billed.invoicing.voidable_id]]) {
    const screen = JSON.stringify((await post(approver, `review/${name}`, { id })).result);
    assert.equal(screen.split("Installment").length, 1 + notedCount);
  }
});
