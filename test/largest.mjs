#!/usr/bin/env node
// Builds the largest assessment that the limits allow on the built server, and fails if the Measures
// tab's calls or an answer so far take two seconds, or are wrong.
import assert from "node:assert/strict";
import { spawn } from "node:child_process";
import { setTimeout as sleep } from "node:timers/promises";

const password = "a long password";
const server = spawn(process.env.PROGRAM, {
  env: { ...process.env, ADMIN_EMAIL: "admin@example.com", ADMIN_PASSWORD: password, SMTP: "log" },
  timeout: 300_000,
});

let log = "";
for (const stream of [server.stdout, server.stderr]) stream.on("data", (more) => (log += more));

const upTo = (count) => [...Array(count).keys()];
const longest = (start, size) => `${start} `.padEnd(size, "界");

async function waitFor(find) {
  for (const _ of upTo(1_500)) {
    const found = await find();
    if (found) return found;
    await sleep(20);
  }

  assert.fail(`gave up waiting for the server, which logged:\n${log}`);
}

// Returns a function that makes calls as one person.
function client() {
  let cookie = "";
  return async (name, args) => {
    const reply = await fetch(`${process.env.URL}/_calls/${name}`, {
      method: "POST",
      headers: { "content-type": "application/json", "idempotency-key": crypto.randomUUID(), cookie },
      body: JSON.stringify(args),
    });
    const body = await reply.text();
    assert(reply.ok, `${name}: ${reply.status} ${body}`);
    cookie ||= reply.headers.getSetCookie().map((it) => it.split(";")[0]).join("; ");
    return body && JSON.parse(body);
  };
}

async function signedIn(email) {
  const call = client();
  await call("account/sign_in", { email, password });
  return call;
}

async function invited(admin, number) {
  const email = `engineer${number}@example.com`;
  await admin("people/invite", { name: longest(number, 100), email, role: "engineer" });
  const [, code] = await waitFor(() => [...log.matchAll(/reset#([\w.-]+)/g)][number]);
  await client()("reset/set_password", { code, password });
  return signedIn(email);
}

// It has 20 conditions that each need all ten failures, so working out a risk can never stop early.
// Thirty engineers put every failure at 60%.
async function closedAssessment(admin) {
  const details = { title: "Largest", briefing: "", quorum: 30, target: "1 in 32,768" };
  const id = await admin("assessments/start", { details });
  const was = (await admin("assessments/overview", { id })).tree.top.heading;
  const heading = { name: longest("Gate", 60), condition: "all_of" };
  await admin("trees/set_heading", { id, gate_id: 0, change: { was, now: heading } });
  const wordings = upTo(10).map((slot) => ({ name: longest(slot, 60), note: longest("", 1_000) }));
  for (const wording of wordings) await admin("trees/add_failure", { id, parent_id: 0, wording });

  let parent_id = 0;
  for (const _ of upTo(19)) {
    parent_id = await admin("trees/add_gate", { id, parent_id, heading });
    for (const [slot, wording] of wordings.entries()) {
      await admin("trees/repeat_failure", { id, parent_id, seen: { slot, wording } });
    }
  }

  const engineers = [];
  for (const number of upTo(30)) engineers.push(await invited(admin, number));
  for (const person of await admin("people/list", {})) {
    if (person.role === "engineer") await admin("panels/add", { id, engineer_id: person.id });
  }

  await admin("stages/open", { seen: await admin("assessments/overview", { id }) });
  const change = { was: null, now: { chance: "60%", reasoning: longest("", 2_000) } };
  for (const engineer of engineers) {
    await Promise.all(upTo(10).map((slot) => engineer("estimates/save", { id, slot, change })));
  }

  await admin("stages/close", { id, seen_short: [] });
  return { id, engineers };
}

// Opens round 100. Nobody estimates in those between, so every median is back in the first.
async function lateRound(admin, id) {
  for (const passed of upTo(99)) {
    if (passed > 0) await admin("stages/close", { id, seen_short: upTo(10) });
    id = await admin("rounds/start_next", { id });
    await admin("stages/open", { seen: await admin("assessments/overview", { id }) });
  }

  return id;
}

// Each brings one failure to 25%, and the rest to 50%. The last two repeat the first two, for less.
const measures = upTo(12).map((place) => ({
  name: longest(place, 100),
  cost: place < 10 ? 1_000_000_000 : 999_999_999,
  effects: upTo(10).map((slot) => ({ slot, chance: slot === place % 10 ? "25%" : "50%" })),
}));

async function timed(label, work) {
  const start = performance.now();
  const result = await work();
  const taken = Math.round(performance.now() - start);
  console.log(`${label}: ${taken} ms`);
  assert(taken < 2_000, `${label} took ${taken} ms`);
  return result;
}

try {
  await waitFor(() => fetch(`${process.env.URL}/healthz`).then((it) => it.ok, () => false));
  const admin = await signedIn("admin@example.com");
  const { id, engineers } = await closedAssessment(admin);
  const ids = [];
  for (const typed of measures) ids.push(await admin("measures/add", { id, typed }));

  const [outlook, trial] = await timed("the tab", async () => [
    await admin("planning/of", { id }),
    await admin("planning/try_out", { id, ticked_ids: ids }),
  ]);

  // The target is 2⁻¹⁵, so five failures have to reach 25%.
  const plan = outlook.plan.cheapest;
  assert.deepEqual(plan.names, [2, 3, 4, 10, 11].map((place) => measures[place].name));
  assert.deepEqual([plan.cost, plan.risk], [4_999_999_998, 2 ** -15]);
  assert.deepEqual(trial.own_risks, Array(30).fill(2 ** -20));

  const [measure_id, seen] = [ids[11], measures[11]];
  await admin("measures/update", { id, measure_id, change: { was: seen, now: seen } });
  await admin("measures/remove", { id, measure_id, seen });

  const [late, [engineer]] = [{ id: await lateRound(admin, id) }, engineers];
  await engineer("estimates/save", { ...late, slot: 0, change: { was: null, now: { chance: "5%" } } });
  const answer = await timed("the answer so far", () => engineer("so_far/of", late));
  const [risk, filled] = answer.found;
  assert(Math.abs(risk / (0.05 * 0.6 ** 9) - 1) < 1e-12);
  assert.deepEqual(filled, upTo(10).slice(1));
} finally {
  server.kill();
}
