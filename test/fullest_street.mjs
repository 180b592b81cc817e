// Each of 400 doors has a promise. The plan is moved by a day, and every door has to be listed.
// Rain then stops the odd side 400 times, and no paved door's times may change.
// Then each promise is withdrawn and each door gets new occupants, and all 400 are still to tell.
// Last, every new household asks for 20 days, and they're promised in one call for each door.
import assert from "node:assert/strict"
import { spawn } from "node:child_process"
import { once } from "node:events"
import { mkdtempSync, rmSync } from "node:fs"
import { createServer } from "node:net"
import { tmpdir } from "node:os"
import { setTimeout as sleep } from "node:timers/promises"

const admin = { email: "admin@example.com", password: "a-long-test-password" }
const port = await freePort()
const site = `http://127.0.0.1:${port}`
let cookie = ""

async function freePort() {
  const listener = createServer().listen(0, "127.0.0.1")
  await once(listener, "listening")
  const { port } = listener.address()
  await once(listener.close(), "close")
  return port
}

async function waitForServer() {
  for (let tries = 0; tries < 300; tries++) {
    if (await fetch(`${site}/healthz`).then(reply => reply.ok, () => false)) return
    await sleep(100)
  }
  assert.fail("the server didn't start")
}

async function call(name, args) {
  const reply = await fetch(`${site}/_calls/${name}`, {
    method: "POST",
    headers: { "content-type": "application/json", origin: site, cookie },
    body: JSON.stringify(args),
  })
  const body = await reply.text()
  assert.ok(reply.ok, `${name} got ${reply.status} ${body}`)
  cookie ||= reply.headers.getSetCookie().map(line => line.split(";")[0]).join("; ")
  return body && JSON.parse(body)
}

const daysAfter = (day, count) => new Date(Date.parse(day) + count * 864e5).toISOString().slice(0, 10)

// A zone where it's between 14:00 and 15:00, so that this morning's work can be recorded.
const offset = ((14 - new Date().getUTCHours() + 35) % 24) - 11
const zone = `Etc/GMT${offset > 0 ? "-" : "+"}${Math.abs(offset)}`

async function rainDay() {
  await call("account/sign_in", admin)
  const street_id = await call("streets/add", { name: "Long Road", length: 2000, zone })
  const lines = Array.from({ length: 400 }, (_, i) => `${i + 1}, ${(i + 1) * 5}`).join("\n")
  await call("doors/add", { street_id, lines })

  const { draft } = await call("plans/board", { street_id })
  await call("plans/publish", { street_id, seen: { draft, replaces: null }, note: "" })
  const wanted = { day: draft.even.day, from: "06:00", until: "07:00", purpose: "carer", details: "" }
  for (const door of await call("doors/list", { street_id })) {
    await call("requests/ask", { door_id: door.id, wanted })
  }
  for (const seen of await call("requests/on_street", { street_id })) {
    await call("promises/answer", { seen, given: "promise", text: "" })
  }

  const dayLater = pass => ({ ...pass, day: daysAfter(pass.day, 1) })
  const shifted = { odd: dayLater(draft.odd), even: dayLater(draft.even) }
  await call("plans/save_draft", { street_id, change: { was: draft, now: shifted } })
  console.time("publishing")
  await call("plans/publish", { street_id, seen: { draft: shifted, replaces: 1 }, note: "Rain" })
  console.timeEnd("publishing")
  assert.equal((await call("knocks/list", { street_id })).length, 400)
  return street_id
}

// Each stretch is 5 metres long, and takes 45 seconds. The next one starts on the minute.
async function showers(street_id) {
  let board = await call("plans/board", { street_id })
  const odd = { ...board.draft.odd, day: board.now.day, pace: 400 }
  const paved = new Map()
  console.time("400 stops")
  for (let count = 0; count < 400; count++) {
    const draft = { ...board.draft, odd: { ...odd, start: 300 + count } }
    await call("plans/save_draft", { street_id, change: { was: board.draft, now: draft } })
    const seen = { draft, replaces: board.published.number, stops: board.stops }
    await call("plans/publish", { street_id, seen, note: "" })
    const standing = { edition: board.published.number + 1, stops: { odd: null, even: null } }
    const metres = (count + 1) * 5
    await call("stops/record", { street_id, seen: standing, side: "odd", reach: { metres } })
    board = await call("plans/board", { street_id })
    if (count % 2 == 0) paved.set(`${count + 1}`, Math.floor((300 + count) / 5) * 5)
  }
  console.timeEnd("400 stops")
  console.time("the sheet")
  const { runs } = await call("sheet/on_street", { street_id })
  console.timeEnd("the sheet")
  assert.equal(runs.length, 401)
  const lines = runs.filter(run => run.work.stop != null).flatMap(run => run.lines)
  assert.deepEqual(lines.map(line => [line.number, line.closure.from]), [...paved])
}

async function everyoneMoves(street_id) {
  for (const given of ["withdraw", "close"]) {
    for (const seen of await call("requests/on_street", { street_id })) {
      await call("promises/answer", { seen, given, text: "x".repeat(500) })
    }
  }
  for (const seen of await call("doors/list", { street_id })) await call("doors/new_occupants", { seen })
  assert.equal((await call("plans/board", { street_id })).to_tell_count, 400)
  for (const seen of await call("withdrawals/list", { street_id })) {
    assert.ok(seen.has_moved_out)
    await call("withdrawals/record", { seen, is_told: true })
  }
  assert.equal((await call("plans/board", { street_id })).to_tell_count, 0)
}

async function dailyCarers(street_id) {
  const { now } = await call("plans/board", { street_id })
  const [day, longest] = [daysAfter(now.day, 30), "😀".repeat(500)]
  console.time("asking for 8,000 days")
  for (const [index, door] of (await call("doors/list", { street_id })).entries()) {
    const wanted = { day, from: "06:00", until: "07:00", purpose: "carer", details: index ? "" : longest }
    for (const [extra, added] of [[13, 14], [19, 6]]) {
      const daily = { last_day: daysAfter(day, extra), is_weekdays_only: false }
      const fortnight = { ...wanted, day: daysAfter(day, extra - 13) }
      assert.equal(await call("requests/ask_daily", { door_id: door.id, wanted: fortnight, daily }), added)
    }
  }
  console.timeEnd("asking for 8,000 days")
  const byDoor = new Map()
  for (const asked of await call("requests/on_street", { street_id })) {
    if (asked.status == "waiting") byDoor.set(asked.door.number, [...(byDoor.get(asked.door.number) ?? []), asked])
  }
  assert.equal(byDoor.size, 400)
  console.time("promising them")
  for (const [seen, ...others] of byDoor.values()) {
    assert.equal((await call("promises/promise_days", { seen, others, text: longest })).promised.length, 20)
  }
  console.timeEnd("promising them")
}

const folder = mkdtempSync(`${tmpdir()}/driveways-`)
const server = spawn(process.env.PROGRAM, {
  env: { PORT: port, DATA: `${folder}/data`, ADMIN_EMAIL: admin.email, ADMIN_PASSWORD: admin.password },
  stdio: "ignore",
  timeout: 120_000,
})
const stopped = once(server, "exit")
try {
  await waitForServer()
  const street_id = await rainDay()
  await showers(street_id)
  await everyoneMoves(street_id)
  await dailyCarers(street_id)
} finally {
  server.kill()
  await stopped
  rmSync(folder, { recursive: true })
}
