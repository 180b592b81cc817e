// Each of 400 doors has a promise. The plan is moved by a day, and every door has to be listed.
// Then each promise is withdrawn and each door gets new occupants, and all 400 are still to tell.
import assert from "node:assert/strict"
import { spawn } from "node:child_process"
import { once } from "node:events"
import { mkdtempSync, rmSync } from "node:fs"
import { createServer } from "node:net"
import { tmpdir } from "node:os"
import { setTimeout as sleep } from "node:timers/promises"

const admin = { email: "admin@example.com", password: "a-long-test-password" }
const port = await freePort()
const site = `http://127.0.0.1:${port}`
let cookie = ""

async function freePort() {
  const listener = createServer().listen(0, "127.0.0.1")
  await once(listener, "listening")
  const { port } = listener.address()
  await once(listener.close(), "close")
  return port
}

async function waitForServer() {
  for (let tries = 0; tries < 300; tries++) {
    if (await fetch(`${site}/healthz`).then(reply => reply.ok, () => false)) return
    await sleep(100)
  }
  assert.fail("the server didn't start")
}

async function call(name, args) {
  const reply = await fetch(`${site}/_calls/${name}`, {
    method: "POST",
    headers: { "content-type": "application/json", origin: site, cookie },
    body: JSON.stringify(args),
  })
  const body = await reply.text()
  assert.ok(reply.ok, `${name} got ${reply.status} ${body}`)
  cookie ||= reply.headers.getSetCookie().map(line => line.split(";")[0]).join("; ")
  return body && JSON.parse(body)
}

const daysAfter = (day, count) => new Date(Date.parse(day) + count * 864e5).toISOString().slice(0, 10)

async function rainDay() {
  await call("account/sign_in", admin)
  const street_id = await call("streets/add", { name: "Long Road", length: 2000, zone: "UTC" })
  const lines = Array.from({ length: 400 }, (_, i) => `${i + 1}, ${(i + 1) * 5}`).join("\n")
  await call("doors/add", { street_id, lines })

  const { draft } = await call("plans/board", { street_id })
  await call("plans/publish", { street_id, seen: { draft, replaces: null }, note: "" })
  const wanted = { day: draft.even.day, from: "06:00", until: "07:00", purpose: "carer", details: "" }
  for (const door of await call("doors/list", { street_id })) {
    await call("requests/ask", { door_id: door.id, wanted })
  }
  for (const seen of await call("requests/on_street", { street_id })) {
    await call("promises/answer", { seen, given: "promise", text: "" })
  }

  const dayLater = pass => ({ ...pass, day: daysAfter(pass.day, 1) })
  const shifted = { odd: dayLater(draft.odd), even: dayLater(draft.even) }
  await call("plans/save_draft", { street_id, change: { was: draft, now: shifted } })
  console.time("publishing")
  await call("plans/publish", { street_id, seen: { draft: shifted, replaces: 1 }, note: "Rain" })
  console.timeEnd("publishing")
  assert.equal((await call("knocks/list", { street_id })).length, 400)
  return street_id
}

async function everyoneMoves(street_id) {
  for (const given of ["withdraw", "close"]) {
    for (const seen of await call("requests/on_street", { street_id })) {
      await call("promises/answer", { seen, given, text: "x".repeat(500) })
    }
  }
  for (const seen of await call("doors/list", { street_id })) await call("doors/new_occupants", { seen })
  assert.equal((await call("plans/board", { street_id })).to_tell_count, 400)
  for (const seen of await call("withdrawals/list", { street_id })) {
    assert.ok(seen.has_moved_out)
    await call("withdrawals/record", { seen, is_told: true })
  }
  assert.equal((await call("plans/board", { street_id })).to_tell_count, 0)
}

const folder = mkdtempSync(`${tmpdir()}/driveways-`)
const server = spawn(process.env.PROGRAM, {
  env: { PORT: port, DATA: `${folder}/data`, ADMIN_EMAIL: admin.email, ADMIN_PASSWORD: admin.password },
  stdio: "ignore",
  timeout: 120_000,
})
const stopped = once(server, "exit")
try {
  await waitForServer()
  await everyoneMoves(await rainDay())
} finally {
  server.kill()
  await stopped
  rmSync(folder, { recursive: true })
}
