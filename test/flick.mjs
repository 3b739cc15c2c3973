#!/usr/bin/env node
// Flicks the desk's boats with Chromium's own touch input, and puts a finger on them as they glide,
// which a scene can't do. That mustn't give a boat a finish, and a tap once they've stopped must.
import assert from "node:assert/strict"
import { spawn } from "node:child_process"
import { mkdtempSync, rmSync, writeFileSync } from "node:fs"
import { tmpdir } from "node:os"
import { join } from "node:path"
import { setTimeout as sleep } from "node:timers/promises"

const { PROGRAM, PORT, SKIP_FILE, CHROME, CHROME_PATH } = process.env
const site = `http://127.0.0.1:${PORT}`
const admin = { email: "admin@example.com", password: "a-long-password" }
const folder = mkdtempSync(join(tmpdir(), "flick-"))

const settings = { DATA: join(folder, "data"), ADMIN_EMAIL: admin.email, ADMIN_PASSWORD: admin.password }
const server = spawn(PROGRAM, { env: { ...process.env, ...settings }, stdio: "ignore" })
const flags = ["--headless", "--no-sandbox", "--remote-debugging-pipe", `--user-data-dir=${folder}/profile`]
const chromium = spawn(CHROME ?? CHROME_PATH ?? "chromium", flags, {
  stdio: ["ignore", "ignore", "ignore", "pipe", "pipe"],
  detached: true,
})

process.on("exit", () => {
  server.kill("SIGKILL")
  if (chromium.pid) process.kill(-chromium.pid, "SIGKILL")
  rmSync(folder, { recursive: true, force: true, maxRetries: 5 })
})

chromium.on("error", () => {
  writeFileSync(SKIP_FILE, "Chromium wasn't found")
  process.exit(0)
})

setTimeout(() => assert.fail("this has taken three minutes"), 180_000)

// ## Driving Chromium

const awaited = new Map()
let unread = "", lastId = 0, sessionId

chromium.stdio[4].setEncoding("utf8").on("data", text => {
  const messages = (unread + text).split("\0")
  unread = messages.pop()
  for (const message of messages.map(it => JSON.parse(it))) awaited.get(message.id)?.(message)
})

async function send(method, params) {
  const id = ++lastId
  chromium.stdio[3].write(JSON.stringify({ id, method, params, sessionId }) + "\0")
  const { result, error } = await new Promise(resolve => awaited.set(id, resolve))
  assert.ifError(error)
  return result
}

// Runs a function in the page.
async function inPage(code, ...values) {
  const expression = `(${code})(...${JSON.stringify(values)})`
  const reply = await send("Runtime.evaluate", { expression, awaitPromise: true, returnByValue: true })
  assert.ifError(reply.exceptionDetails?.exception.description)
  return reply.result.value
}

async function until(condition) {
  while (!(await condition().catch(() => false))) await sleep(100)
}

const touch = (type, ...touchPoints) => send("Input.dispatchTouchEvent", { type, touchPoints })

// ## The race

const call = (name, values) => inPage(async (name, values) => {
  const headers = { "content-type": "application/json" }
  const reply = await fetch(`/_calls/${name}`, { method: "POST", headers, body: JSON.stringify(values) })
  if (!reply.ok) throw Error(await reply.text())
  return reply.json()
}, name, values)

await until(async () => (await fetch(`${site}/healthz`)).ok)
const { targetId } = await send("Target.createTarget", { url: site })
sessionId = (await send("Target.attachToTarget", { targetId, flatten: true })).sessionId
await send("Emulation.setDeviceMetricsOverride", { width: 390, height: 664, deviceScaleFactor: 1, mobile: true })
await send("Emulation.setTouchEmulationEnabled", { enabled: true })
await until(() => inPage(() => document.querySelector("form") != null))

await call("account/sign_in", admin)
const details = { name: "Pursuit", starts_at: "2099-01-01T00:00:00Z", notes: "" }
const race_id = await call("races/schedule", { details })
for (const name of "Ann Bo Cy Di Ed Flo Gus Hal Ivy Jo Kit Lu".split(" ")) {
  await call("walk_ups/add_guest", { race_id, name, craft: "kayak", estimate: "20" })
}

const lines = async () => (await call("sheets/one", { id: race_id })).lines
const finishers = async () => (await lines()).filter(it => it.outcome).map(it => it.paddler)
await call("publishing/publish", { race_id, seen: await lines() })
await call("race_clock/start", { race_id })
await send("Page.navigate", { url: `${site}/races/${race_id}/desk` })
await until(() => inPage(() => document.querySelector(".tap:enabled") != null))

// ## The flicks

// Notes what the latest finger landed on, and whether the page was moving then.
await inPage(() => {
  window.scrolledAt = 0
  addEventListener("scroll", () => (scrolledAt = performance.now()))
  addEventListener("pointerdown", ({ target }) => {
    const boat = target.closest(".tap:enabled")?.querySelector("strong").textContent
    window.landing = { boat, isMoving: performance.now() - scrolledAt < 100 }
  })
})

async function comeToRest() {
  do await sleep(500)
  while (await inPage(() => performance.now() - scrolledAt < 500))
}

async function touchFor(time, point) {
  await touch("touchStart", point)
  await sleep(time)
  await touch("touchEnd")
  return inPage(() => landing)
}

// On a busy machine a flick may not glide, or may be over too soon, and it's then tried again.
let stops = 0
for (let flicks = 0; stops < 6; flicks++) {
  assert(flicks < 40, "too few flicks have glided")
  await inPage(() => scrollTo(0, 0))
  await comeToRest()
  const before = await finishers()
  const moves = [touch("touchStart", { x: 100, y: 470 })]
  for (let move = 1; move <= 6; move++) {
    await sleep(16)
    moves.push(touch("touchMove", { x: 100, y: 470 - 22 * move }))
  }

  await Promise.all([...moves, touch("touchEnd")])
  await sleep(40 + 30 * stops)
  if (await inPage(() => scrollY <= 132 || performance.now() - scrolledAt > 50)) continue

  const { boat, isMoving } = await touchFor(100, { x: 100, y: 200 })
  await comeToRest()
  if (!boat || !isMoving) continue
  assert.deepEqual(await finishers(), before, `the finger that stopped a glide finished ${boat}`)
  stops++
}

const point = await inPage(() => {
  const button = document.querySelector(".tap:enabled")
  button.scrollIntoView({ block: "center" })
  const { x, y } = button.getBoundingClientRect()
  return { x: x + 40, y: y + 40 }
})

await comeToRest()
const { boat } = await touchFor(100, point)
await until(async () => (await finishers()).includes(boat))
process.exit(0)
