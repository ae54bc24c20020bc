#!/usr/bin/env node
// Plays the built page in Chromium, kills the browser, and opens it again. A page test can't do that.
import assert from "node:assert/strict"
import { spawn } from "node:child_process"
import { once } from "node:events"
import fs from "node:fs"
import http from "node:http"
import os from "node:os"
import path from "node:path"
import { setTimeout as sleep } from "node:timers/promises"

const { SITE, CHROME, CHROME_PATH } = process.env
const types = { ".html": "text/html", ".js": "text/javascript", ".css": "text/css" }
const profiles = fs.mkdtempSync(path.join(os.tmpdir(), "crash-"))

const server = http.createServer((request, response) => {
  const file = path.join(SITE, request.url === "/" ? "index.html" : request.url)
  if (!fs.existsSync(file)) return response.writeHead(404).end()
  response.writeHead(200, { "content-type": types[path.extname(file)] ?? "image/svg+xml" })
  response.end(fs.readFileSync(file))
})

// Starts Chromium on this profile, and talks to it through its debugging pipe.
function startBrowser(profile) {
  const child = spawn(
    CHROME ?? CHROME_PATH ?? "chromium",
    ["--headless", "--no-sandbox", "--remote-debugging-pipe", `--user-data-dir=${profile}`],
    { detached: true, stdio: ["ignore", "ignore", "ignore", "pipe", "pipe"] },
  )
  const exit = once(child, "exit")
  const waiting = new Map()
  let lastId = 0, unread = ""
  child.stdio[4].on("error", () => {}).setEncoding("utf8").on("data", text => {
    const messages = (unread + text).split("\0")
    unread = messages.pop()
    for (const message of messages.map(it => JSON.parse(it))) waiting.get(message.id)?.(message)
  })

  return {
    send(method, params, sessionId) {
      child.stdio[3].write(JSON.stringify({ id: ++lastId, method, params, sessionId }) + "\0")
      return Promise.race([
        new Promise(resolve => waiting.set(lastId, message => resolve(message.result))),
        sleep(30_000, null, { ref: false }).then(() => assert.fail(`no answer to ${method}`)),
      ])
    },
    async kill() {
      if ((child.exitCode ?? child.signalCode) === null) process.kill(-child.pid, "SIGKILL")
      await exit
    },
  }
}

// Opens the game, takes these steps, and kills the browser.
async function visit(profile, steps) {
  const browser = startBrowser(path.join(profiles, profile))
  try {
    const url = `http://127.0.0.1:${server.address().port}/`
    const { targetId } = await browser.send("Target.createTarget", { url })
    const { sessionId } = await browser.send("Target.attachToTarget", { targetId, flatten: true })
    return await steps(async (code, ...args) => {
      const expression = `(${code})(...${JSON.stringify(args)})`
      return (await browser.send("Runtime.evaluate", { expression }, sessionId))?.result?.value
    })
  } finally {
    await browser.kill()
  }
}

async function expectSoon(run, code, expected) {
  for (let tries = 0; tries < 200 && (await run(code)) !== expected; tries++) await sleep(100)
  assert.equal(await run(code), expected)
}

// These three run in the page.
const day = () => document.querySelector(".day dd")?.textContent

const standing = () =>
  [...document.querySelectorAll(".scores dd, .pile .count, .account, .controls")]
    .map(it => it.textContent).join(" | ")

function pressOn() {
  const choices = ["dialog[open] button", ".pay", ".controls .primary", "main .primary"]
  choices.map(it => [...document.querySelectorAll(it)].pop()).find(it => it)?.click()
}

// Plays on to this day and makes one more move, waits five seconds, and says where the game stands.
async function playTo(run, number) {
  const end = Date.now() + 90_000
  while ((await run(day)) !== `Day ${number} of 12`) {
    assert(Date.now() < end, `the game didn't reach day ${number}`)
    await run(pressOn)
    await sleep(150)
  }

  await run(pressOn)
  await sleep(5000)
  return run(standing)
}

function eightOldDays() {
  const { seed, moves } = JSON.parse(fs.readFileSync("site/src/saved_fortnight.json", "utf8"))
  const ends = moves.flatMap((move, at) => (move === "close_day" ? [at + 1] : []))
  return JSON.stringify({ seed, moves: moves.slice(0, ends[7]) })
}

await once(server.listen(0, "127.0.0.1"), "listening")
try {
  const played = await visit("new", run => playTo(run, 5))
  await visit("new", run => expectSoon(run, standing, played))

  // The old save is on disk before the game goes on, so it's what the browser finds first.
  const upgraded = await visit("upgraded", async run => {
    await expectSoon(run, () => document.querySelector(".welcome") !== null, true)
    await run(save => { localStorage.fortnight = save; location.reload() }, eightOldDays())
    await expectSoon(run, day, "Day 9 of 12")
    await sleep(6000)
    return playTo(run, 10)
  })
  await visit("upgraded", run => expectSoon(run, standing, upgraded))
} finally {
  server.close()
  fs.rmSync(profiles, { recursive: true, force: true, maxRetries: 5 })
}
