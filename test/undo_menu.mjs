#!/usr/bin/env node
// The Undo in the browser's own menus does what the page's button does. A page test can't choose
// it, so this sends its command to Chromium, on the built site.
import assert from "node:assert/strict"
import { spawn } from "node:child_process"
import { once } from "node:events"
import fs from "node:fs"
import http from "node:http"
import os from "node:os"
import path from "node:path"
import { setTimeout as sleep } from "node:timers/promises"

const types = { ".html": "text/html", ".js": "text/javascript", ".css": "text/css" }
const server = http.createServer((request, response) => {
  const file = path.join(process.env.SITE, request.url === "/" ? "index.html" : request.url)
  fs.readFile(file, (error, body) => {
    response.writeHead(error ? 404 : 200, { "content-type": types[path.extname(file)] ?? "" })
    response.end(body)
  })
})
await once(server.listen(0, "127.0.0.1"), "listening")

const profile = fs.mkdtempSync(path.join(os.tmpdir(), "undo-menu-"))
const flags = ["--headless", "--remote-debugging-pipe", `--user-data-dir=${profile}`]
if (process.getuid?.() === 0) flags.push("--no-sandbox")
const chromium = spawn(process.env.CHROME_PATH ?? process.env.CHROME ?? "chromium", flags, {
  stdio: ["ignore", "ignore", "ignore", "pipe", "pipe"],
  timeout: 120_000,
})

const waiting = []
let unread = ""
chromium.stdio[4].setEncoding("utf8").on("data", chunk => {
  const messages = (unread + chunk).split("\0")
  unread = messages.pop()
  for (const { id, result } of messages.map(it => JSON.parse(it))) waiting[id]?.(result)
})
chromium.on("exit", code => code === 0 || assert.fail("Chromium stopped early"))

function send(method, params, sessionId) {
  return new Promise(resolve => {
    const id = waiting.push(resolve) - 1
    chromium.stdio[3].write(JSON.stringify({ id, method, params, sessionId }) + "\0")
  })
}

const url = `http://127.0.0.1:${server.address().port}/`
const { targetId } = await send("Target.createTarget", { url })
const { sessionId } = await send("Target.attachToTarget", { targetId, flatten: true })
const run = async expression =>
  (await send("Runtime.evaluate", { expression }, sessionId))?.result.value
const choose = command =>
  send("Input.dispatchKeyEvent", { type: "rawKeyDown", commands: [command] }, sessionId)

// What's saved, and what the two fields show.
async function work() {
  await sleep(300)
  return run("[localStorage.workspace, title.value, description.value].join()")
}

try {
  while (!(await run("'description' in window"))) await sleep(100)
  await run("title.focus()")
  await send("Input.insertText", { text: "New " }, sessionId)
  const before = await work()
  for (const move of ["", "title.focus()", "description.blur()"]) {
    await run("description.focus(); description.setSelectionRange(5, 40)")
    await choose("deleteForward")
    assert.notEqual(await work(), before)
    await run(move)
    await choose("undo")
    assert.equal(await work(), before)
  }
} finally {
  send("Browser.close")
  await once(chromium, "exit")
  server.close()
  fs.rmSync(profile, { recursive: true, force: true, maxRetries: 10 })
}
