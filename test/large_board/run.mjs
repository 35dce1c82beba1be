// 30 members answer about 300 organizations at the same time, and a meeting of 40 items is then
// recorded. Then the board gets a time zone, and every organization is archived and restored.
// Everyone declares an interest in every item of a meeting, with the longest reason, and those
// items are all moved to another meeting and back. Last, the year is moved, and an invitee is named
// on 40 items with the longest titles.
// With SMTP=log, the server prints each invitation.
import assert from "node:assert/strict";
import { spawn } from "node:child_process";
import { once } from "node:events";
import { mkdtempSync, rmSync } from "node:fs";
import { createServer } from "node:net";
import { tmpdir } from "node:os";
import { join } from "node:path";
import { setTimeout as sleep } from "node:timers/promises";

const password = "a-long-password";
const port = await freePort();
const folder = mkdtempSync(join(tmpdir(), "large-board-"));
const server = spawn(process.argv[2], {
  env: {
    PORT: port,
    DATA: folder,
    SMTP: "log",
    ADMIN_EMAIL: "sam@example.com",
    ADMIN_PASSWORD: password,
  },
  timeout: 180_000,
});
const exited = once(server, "exit");
let log = "";
for (const stream of [server.stdout, server.stderr]) stream.on("data", (text) => (log += text));

try {
  await until(() => fetch(`http://127.0.0.1:${port}/healthz`).catch(() => null));
  const board = await holdMeeting();
  await restoreAll(board);
  await stepOutOfAll(board);
  await moveYear(board);
  await withdrawNamed(board);
} finally {
  server.kill();
  await exited;
  rmSync(folder, { recursive: true });
}

async function holdMeeting() {
  const secretary = await signIn("sam@example.com");
  const ids = [];
  for (let n = 0; n < 300; n++) {
    ids.push(await secretary("organizations/add", { profile: { name: `Organization ${n}` } }));
  }

  // Member n has a tie to organization n, and item n involves organizations n and n + 1.
  const members = await inviteBoard(secretary, 30);
  await Promise.all(members.map((member, n) => declare(member, ids[n])));
  const id = await schedule(secretary, ids, Date.now());

  console.time("recording");
  await secretary("minutes/record", { seen: await secretary("agenda/get", { id }) });
  console.timeEnd("recording");
  const { items } = await members[0]("agenda/get", { id });
  const verdicts = [...Array(29).fill("too_few"), ...Array(11).fill("cleared")];
  assert.deepEqual(items.map((item) => item.ruling.verdict), verdicts);

  console.time("the register");
  const register = await secretary("register/overview", {});
  console.timeEnd("the register");
  assert.equal(register.ties.length, 30);
  assert.deepEqual(register.members.map((member) => member.answered), Array(30).fill(300));
  return { secretary, members, ids };
}

async function restoreAll({ secretary, members, ids }) {
  const was = await secretary("bylaws/current", {});
  const now = { ...was, time_zone: "Europe/London" };
  await secretary("bylaws/update", { change: { was, now } });
  for (const is_archived of [true, false]) {
    for (const seen of await secretary("organizations/list", {})) {
      await secretary("organizations/set_archived", { seen, is_archived });
    }
  }

  const id = await schedule(secretary, ids, Date.now() + 2 * 86_400_000);
  console.time("an agenda after the returns");
  const { items } = await secretary("agenda/get", { id });
  console.timeEnd("an agenda after the returns");
  const standings = items.flatMap((item) => item.ruling.seats.map((seat) => seat.standing));
  assert.deepEqual(new Set(standings), new Set(["must_leave", "to_ask"]));

  const answered = async () =>
    (await secretary("register/overview", {})).members.map((it) => it.answered);
  assert.deepEqual(await answered(), Array(30).fill(0));
  await Promise.all(members.map((member, n) => declare(member, ids[n])));
  console.time("the register after the returns");
  assert.deepEqual(await answered(), Array(30).fill(300));
  console.timeEnd("the register after the returns");
}

async function stepOutOfAll({ secretary, members, ids }) {
  const id = await schedule(secretary, ids, Date.now());
  const { occasion, attendees, items } = await secretary("agenda/get", { id });
  const named_ids = attendees.map((attendee) => attendee.member_id);
  for (const { id: item_id, topic: was } of items) {
    await secretary("agenda/update_item", { id, item_id, change: { was, now: { ...was, named_ids } } });
  }

  const declareIn = (member, item, last_step_id) => {
    const { title: item_title, organization_ids } = item.topic;
    const shown = { occasion, item_title, organization_ids, organizations: item.organizations };
    const seen = { meeting_id: id, item_id: item.id, ...shown, last_step_id };
    return member("interests/declare", { seen, reason: "🐄".repeat(500) });
  };

  await Promise.all(members.map(async (member) => {
    for (const item of items) await declareIn(member, item, null);
    for (let steps = 1; steps < 10; steps++) {
      const latest = await member("interests/mine", { meeting_id: id });
      await declareIn(member, items[0], latest[items[0].id].id);
    }
  }));

  const later = await schedule(secretary, ids, Date.now() + 7 * 86_400_000);
  const moved = items.map((item) => item.id);
  await moveAll(secretary, moved, id, later);
  await moveAll(secretary, moved, later, id);

  console.time("recording with interests");
  const seen = await secretary("agenda/get", { id });
  await secretary("minutes/record", { seen });
  console.timeEnd("recording with interests");
  const seats = seen.items.flatMap((item) => item.ruling.seats);
  assert.equal(seats.filter((seat) => seat.is_named && seat.interest === "in_time").length, 1200);
  assert.equal((await members[0]("declarations/mine", {})).interest_history.length, 49);

  console.time("the register with interests");
  const { interests } = await secretary("register/overview", {});
  console.timeEnd("the register with interests");
  assert.deepEqual(interests.map((line) => line.status), Array(1200).fill("Declared"));

  console.time("their download");
  const sheet = await secretary.download("personal-interests.csv");
  console.timeEnd("their download");
  assert.equal(sheet.trim().split("\n").length, 1201);
}

// A year that starts three months from now ends either before the answers' own year or after it.
async function moveYear({ secretary }) {
  const was = await secretary("bylaws/current", {});
  const month = new Date().getUTCMonth() + 1;
  const first_month = ((month + 2) % 12) + 1;
  await secretary("bylaws/update", { change: { was, now: { ...was, first_month } } });
  console.time("the register after moving the year");
  const { members } = await secretary("register/overview", {});
  console.timeEnd("the register after moving the year");
  const answered = month === 11 ? 0 : 300;
  assert.deepEqual(members.map((member) => member.answered), Array(30).fill(answered));
}

async function withdrawNamed({ secretary }) {
  const appointment = { name: "Ed", position: "member" };
  await secretary("people/invite", { email: "edd@example.com", appointment });
  const ed = (await secretary("people/list", {})).find((it) => it.appointment.name === "Ed");
  const occasion = { title: "🐄".repeat(200), day: "9999-12-31" };
  const id = await secretary("meetings/schedule", { occasion });
  const titles = Array.from({ length: 40 }, (_, n) => `${n + 10}${"🐑".repeat(198)}`);
  for (const title of titles) {
    await secretary("agenda/add_item", { id, topic: { title, named_ids: [ed.id] } });
  }

  await assert.rejects(secretary("people/withdraw", { id: ed.id }), ({ message }) => (
    titles.every((title) => message.includes(title)) && message.includes("put it back")
  ));
}

// Each move is sent twice, and all of them at once.
async function moveAll(secretary, itemIds, id, toId) {
  const { items, revisions } = await secretary("agenda/get", { id });
  const to = (await secretary("moves/destinations", {})).find((it) => it.id === toId);
  const moves = items.filter((item) => itemIds.includes(item.id)).map((item) => (
    { id, seen: { id: item.id, topic: item.topic, revision: revisions[item.id] }, to }
  ));

  console.time("moving 40 items");
  const replies = await Promise.allSettled([...moves, ...moves].map((it) => secretary("moves/move", it)));
  console.timeEnd("moving 40 items");
  const refusals = replies.filter((reply) => reply.status === "rejected");
  assert.equal(refusals.length, 40);
  for (const { reason } of refusals) assert.match(reason.message, /already been moved/);

  assert.equal((await secretary("agenda/get", { id })).items.length, items.length - 40);
  const arrived = (await secretary("agenda/get", { id: toId })).items.slice(-40);
  assert.deepEqual(new Set(arrived.map((item) => item.id)), new Set(itemIds));
  assert.ok(arrived.every((item) => item.ruling.seats.every((seat) => seat.interest === "in_time")));
}

async function schedule(secretary, ids, time) {
  const occasion = { title: "AGM", day: new Date(time).toISOString().slice(0, 10) };
  const id = await secretary("meetings/schedule", { occasion });
  for (let n = 0; n < 40; n++) {
    const topic = { title: `Item ${n}`, organization_ids: ids.slice(n, n + 2), needs: 29 };
    await secretary("agenda/add_item", { id, topic });
  }

  return id;
}

async function inviteBoard(secretary, size) {
  const emails = Array.from({ length: size }, (_, n) => `member${n}@example.com`);
  for (const email of emails) {
    await secretary("people/invite", { email, appointment: { name: email, position: "member" } });
  }

  const codes = () => log.match(/(?<=\/reset#)[\w-]+/g) ?? [];
  await until(() => codes().length === size);
  for (const code of codes()) await post("reset/set_password", { code, password });

  const members = [];
  for (const email of emails) members.push(await signIn(email));
  return members;
}

async function declare(member, tiedId) {
  const { questions } = await member("declarations/mine", {});
  const tied = questions.find((question) => question.organization_id === tiedId);
  await member("declarations/declare_tie", { seen: tied, tie: { kind: "job" } });
  await member("declarations/declare_no_tie", { seen: questions.filter((it) => it !== tied) });
}

// Returns a function that calls the server as this person.
async function signIn(email) {
  const reply = await post("account/sign_in", { email, password });
  const cookie = reply.headers.getSetCookie().map((line) => line.split(";")[0]).join("; ");
  const call = async (name, body) =>
    JSON.parse((await (await post(name, body, cookie)).text()) || "null");
  call.download = async (file) =>
    (await fetch(`http://127.0.0.1:${port}/${file}`, { headers: { cookie } })).text();
  return call;
}

async function post(name, body, cookie = "") {
  const origin = `http://127.0.0.1:${port}`;
  const reply = await fetch(`${origin}/_calls/${name}`, {
    method: "POST",
    headers: { "content-type": "application/json", origin, cookie },
    body: JSON.stringify(body),
  });
  if (!reply.ok) assert.fail(`${name}: ${reply.status} ${await reply.text()}`);
  return reply;
}

async function until(isReady) {
  for (let tries = 0; !(await isReady()); tries++) {
    assert.ok(tries < 600, `gave up waiting, and the log ends:\n${log.slice(-2000)}`);
    await sleep(100);
  }
}

async function freePort() {
  const probe = createServer().listen(0, "127.0.0.1");
  await once(probe, "listening");
  const { port } = probe.address();
  await once(probe.close(), "close");
  return port;
}
