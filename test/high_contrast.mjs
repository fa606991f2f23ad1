#!/usr/bin/env node
// Looks at the built page with forced colors on, light and dark. A page test can't turn those on, so
// this drives Chromium itself. Like play.sh, it's skipped if Chromium doesn't start.
import assert from "node:assert/strict"
import { spawn } from "node:child_process"
import { once } from "node:events"
import { writeFileSync } from "node:fs"
import { setTimeout as sleep } from "node:timers/promises"

const { PROGRAM, URL, CHROME_PATH, SKIP_FILE, STET_NO_BROWSER_SANDBOX } = process.env

async function until(what, is_ready) {
  for (let tries = 0; tries < 600; tries++) {
    if (await is_ready().catch(() => false)) return
    await sleep(100)
  }
  throw new Error(`gave up waiting for ${what}`)
}

// ## The server

const server = spawn(PROGRAM, { env: { ...process.env, CALLS_PER_SECOND: "1000" }, stdio: "ignore" })
process.on("exit", () => server.kill())
await until("the server", async () => (await fetch(`${URL}/healthz`)).ok)

async function post(name, args, cookies = []) {
  const headers = { "content-type": "application/json", cookie: cookies.join("; "), origin: URL }
  const reply = await fetch(`${URL}/_calls/${name}`, { method: "POST", headers, body: JSON.stringify(args) })
  if (!reply.ok) throw new Error(`${name}: ${reply.status} ${await reply.text()}`)
  return reply
}

const players = []
for (const name of ["Ann", "Bo", "Cy", "Di"]) {
  const reply = await post("account/sign_up", { name, password: "a surfer on eight hands" })
  const cookies = reply.headers.getSetCookie().map(line => line.split(";")[0])
  players.push({ cookies, call: async (name, args) => (await post(name, args, cookies)).json() })
}

const ann = players[0]
const open = (player, code) => player.call("gigs/open", { code })

async function lined_up() {
  const code = await ann.call("hosting/host", {})
  for (const player of players) await player.call("lobby/join", { code })
  await ann.call("lobby/choose_venue", { code, venue: "basement" })
  return code
}

async function play_weakest(code, seat) {
  const [, sight] = (await open(players[seat], code)).riding
  await players[seat].call("playing/play_card", { code, attempts_seen: sight.outcomes.length, card: sight.hand[0] })
}

// The real deck is shuffled, so this deals until the first lift's weakest cards drop it twice.
async function on_last_life() {
  for (;;) {
    const code = await lined_up()
    await ann.call("playing/deal", { seen: (await open(ann, code)).lobby })
    const [, sight] = (await open(ann, code)).riding
    if (sight.route[0].weight <= 15) continue  // Nobody's second weakest card is over 5.
    for (const seat of [0, 1, 2, 0, 1, 2]) await play_weakest(code, seat)
    return code
  }
}

// ## The browser

const flags = ["--headless", "--remote-debugging-pipe", "--user-data-dir=chromium", "--window-size=1280,1600"]
if (STET_NO_BROWSER_SANDBOX) flags.push("--no-sandbox")
const chromium = spawn(CHROME_PATH ?? "chromium", flags, { stdio: ["ignore", "ignore", "ignore", "pipe", "pipe"] })
process.on("exit", () => chromium.kill())
const stopped = once(chromium, "exit").catch(() => {})
chromium.stdio[3].on("error", () => {})

const waiting = new Map()
let unread = "", is_live = false, sessionId
chromium.stdio[4].setEncoding("utf8").on("data", text => {
  const messages = (unread + text).split("\0")
  unread = messages.pop()
  for (const message of messages.map(it => JSON.parse(it))) {
    waiting.get(message.id)?.(message)
    if (message.params?.request?.url.endsWith("/_calls/live")) is_live = true
  }
})

async function send(method, params = {}) {
  const id = waiting.size + 1
  chromium.stdio[3].write(JSON.stringify({ id, method, params, sessionId }) + "\0")
  const { result, error } = await new Promise(answer => waiting.set(id, answer))
  if (error || result.exceptionDetails) throw new Error(JSON.stringify(error ?? result.exceptionDetails))
  return result
}

const tab = await Promise.race([send("Target.createTarget", { url: "about:blank" }), stopped.then(() => null)])
if (!tab) {
  writeFileSync(SKIP_FILE, "Chromium didn't start.")
  process.exit(0)
}

sessionId = (await send("Target.attachToTarget", { targetId: tab.targetId, flatten: true })).sessionId
await send("Network.enable")
for (const cookie of ann.cookies) {
  const [name, value] = cookie.split("=")
  await send("Network.setCookie", { name, value, url: URL })
}

async function in_page(code, ...args) {
  const expression = `(${code})(...${JSON.stringify(args)})`
  return (await send("Runtime.evaluate", { expression, awaitPromise: true, returnByValue: true })).result.value
}

const shows = selector => until(selector, () => in_page(it => !!document.querySelector(it), selector))

// The page's script replaces what the server drew, and then starts to follow changes.
async function visit(code) {
  await send("Page.navigate", { url: `${URL}/gigs/${code}` })
  is_live = false
  await until("the page's script", async () => is_live)
}

// ## What a mark looks like

// Which pixels around an element have ink, of whatever color, while it lacks these marks. A mark is
// a class or an ARIA attribute.
async function ink(selector, without) {
  const clip = await in_page((selector, without) => {
    const element = document.querySelector(selector)
    const { x, y, width, height } = element.getBoundingClientRect()
    const attributes = [...element.attributes].map(it => [it.name, it.value])
    window.restore = () => attributes.forEach(([name, value]) => name == "style" || element.setAttribute(name, value))
    for (const mark of without) mark.startsWith("aria-") ? element.removeAttribute(mark) : element.classList.remove(mark)
    document.getAnimations().forEach(it => it.finish())
    return { x: x + scrollX - 7, y: y + scrollY - 7, width: width + 14, height: height + 14, scale: 1 }
  }, selector, without)

  const { data } = await send("Page.captureScreenshot", { clip })
  return in_page(async data => {
    restore()
    document.getAnimations().forEach(it => it.finish())
    const picture = await createImageBitmap(new Blob([Uint8Array.from(atob(data), it => it.charCodeAt(0))]))
    const pen = new OffscreenCanvas(picture.width, picture.height).getContext("2d")
    pen.drawImage(picture, 0, 0)
    const pixels = [...new Uint32Array(pen.getImageData(0, 0, picture.width, picture.height).data.buffer)]
    return pixels.map(pixel => pixel != pixels[0])
  }, data)
}

const faults = []

async function check_shapes(colors, selector, one, other) {
  const [a, b] = [await ink(selector, one), await ink(selector, other)]
  if (a.filter((has_ink, at) => has_ink != b[at]).length < 25) {
    faults.push(`${colors}: ${selector} has the same shape without [${one}] as without [${other}]`)
  }
}

// Whatever a screen reader is told is chosen or current has to look it too.
async function check_states(colors) {
  for (const state of ["aria-pressed", "aria-current"]) {
    const names = await in_page(state => [...document.querySelectorAll(`[${state}]:not([${state}=false])`)]
      .map(element => element.dataset.name = element.textContent), state)
    for (const name of names) await check_shapes(colors, `[data-name="${name}"]`, [], [state])
  }
}

async function set_colors(colors) {
  const features = {
    "forced-colors": colors == "usual" ? "none" : "active",
    "prefers-color-scheme": colors == "forced light" ? "light" : "dark",
    "prefers-reduced-motion": "reduce",
  }

  await send("Emulation.setEmulatedMedia", { features: Object.entries(features).map(([name, value]) => ({ name, value })) })
}

// ## The checks

for (const colors of ["usual", "forced light", "forced dark"]) {
  await set_colors(colors)
  const code = await on_last_life()
  await visit(code)
  const has = (selector, mark) => in_page((a, b) => [...document.querySelectorAll(a)].map(it => it.matches(b)), selector, mark)
  assert.deepEqual(await has(".lives span", ".spent"), [false, true, true])
  assert.deepEqual(await has(".weights li", ".yours"), [true, false, true, true])
  assert.deepEqual(await has(".weights li", "[aria-current]"), [true, false, false, false])
  await check_shapes(colors, ".lives > :last-child", [], ["spent"])
  if (colors == "usual") continue

  // A weight that's yours, current, both or neither has four different looks.
  const looks = [[], ["yours"], ["aria-current"], ["yours", "aria-current"]]
  for (const [at, one] of looks.entries()) {
    for (const other of looks.slice(at + 1)) await check_shapes(colors, ".weights li", one, other)
  }

  await ann.call("playing/announce", { code, attempts_seen: 2, mood: "fresh" })
  await shows(".moves [aria-pressed=true]")
  await in_page(() => document.querySelector(".hand button").click())
  await shows(".hand [aria-pressed=true]")
  await check_states(colors)

  // The ending's words point to its bars' stripes and marks.
  while ((await open(ann, code)).riding) {
    const [, sight] = (await open(ann, code)).riding
    for (const seat of sight.route[sight.place].carriers) await play_weakest(code, seat)
  }

  await shows(".bar")
  for (const part of ["striped", "mark"]) await check_shapes(colors, `.bar .${part}`, [], [part])

  await visit(await lined_up())
  await check_states(colors)
}

console.log(faults.join("\n"))
process.exit(faults.length ? 1 : 0)
