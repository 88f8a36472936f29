#!/usr/bin/env node
// Reads the pixels of the built page in high contrast, which a page test can't turn on.
import assert from "node:assert"
import { spawn, spawnSync } from "node:child_process"
import fs from "node:fs"
import { createServer } from "node:http"
import { tmpdir } from "node:os"
import path from "node:path"
import { setTimeout as sleep } from "node:timers/promises"

// This is the contrast that WCAG asks of a control or a graphic.
const clear = 3

const chromium = [process.env.CHROME_PATH, process.env.CHROME, "chromium", "google-chrome"]
  .find(name => name && spawnSync(name, ["--version"]).status === 0)
if (!chromium) {
  fs.writeFileSync(process.env.SKIP_FILE, "Chromium wasn't found.")
  process.exit(0)
}

const server = createServer((request, response) => {
  const file = path.join(process.env.SITE, request.url === "/" ? "index.html" : request.url)
  if (file.endsWith(".js")) response.setHeader("content-type", "text/javascript")
  fs.readFile(file, (error, body) => response.writeHead(error ? 404 : 200).end(body))
}).listen(0, "127.0.0.1")

const profile = fs.mkdtempSync(path.join(tmpdir(), "forced-colors-"))
const flags = ["--headless", "--remote-debugging-pipe", `--user-data-dir=${profile}`]
if (process.getuid() === 0) flags.push("--no-sandbox")  // Chromium has none for root.
const browser = spawn(chromium, flags, { stdio: ["ignore", "ignore", "ignore", "pipe", "pipe"] })
const closed = new Promise(resolve => browser.on("exit", resolve))
setTimeout(() => assert.fail("The browser stopped answering."), 180_000).unref()

const waiting = []
let unread = "", sessionId
browser.stdio[4].on("data", data => {
  const messages = (unread + data).split("\0")
  unread = messages.pop()
  for (const message of messages.map(text => JSON.parse(text))) waiting[message.id]?.(message)
})

async function send(method, params) {
  const reply = await new Promise(resolve => {
    const id = waiting.push(resolve) - 1
    browser.stdio[3].write(JSON.stringify({ id, method, params, sessionId }) + "\0")
  })
  assert.ifError(reply.error ?? reply.result.exceptionDetails)
  return reply.result
}

async function inPage(work, ...values) {
  const expression = `(${work})(...${JSON.stringify(values)})`
  const reply = await send("Runtime.evaluate", { expression, awaitPromise: true, returnByValue: true })
  return reply.result.value
}

const setColors = (forced, theme) => send("Emulation.setEmulatedMedia", {
  features: [{ name: "forced-colors", value: forced }, { name: "prefers-color-scheme", value: theme }],
})

// Returns how much each pixel of an element contrasts with what's there without it, row by row.
async function contrasts(selector, index) {
  const pictures = []
  for (const visibility of ["hidden", ""]) {
    const clip = await inPage((selector, index, visibility) => {
      const element = document.querySelectorAll(selector)[index]
      element.style.visibility = visibility
      const { left, top, width, height } = element.getBoundingClientRect()
      const [x, y] = [left, top].map(Math.round)
      return { x, y, width: Math.round(width), height: Math.round(height), scale: 1 }
    }, selector, index, visibility)
    pictures.push((await send("Page.captureScreenshot", { clip })).data)
  }

  return inPage(async pictures => {
    const [behind, shown] = await Promise.all(pictures.map(async picture => {
      const bitmap = await createImageBitmap(new Blob([Uint8Array.from(atob(picture), c => c.charCodeAt(0))]))
      const pen = new OffscreenCanvas(bitmap.width, bitmap.height).getContext("2d")
      pen.drawImage(bitmap, 0, 0)
      return pen.getImageData(0, 0, bitmap.width, bitmap.height)
    }))
    const light = (image, at) =>
      [0.2126, 0.7152, 0.0722].reduce((sum, share, i) => sum + share * (image.data[4 * at + i] / 255) ** 2.2, 0.05)
    return Array.from({ length: shown.height }, (_, y) => Array.from({ length: shown.width }, (_, x) => {
      const ratio = light(shown, y * shown.width + x) / light(behind, y * shown.width + x)
      return Math.max(ratio, 1 / ratio)
    }))
  }, pictures)
}

const isInk = contrast => contrast >= clear
const middle = rows => rows[rows.length >> 1]
const check = (holds, fault) => { if (!holds) { console.error(fault); process.exitCode = 1 } }

async function checkSamples(theme) {
  for (const [i, along] of [0.05, 0.5, 0.3, 0.2].entries()) {
    const rows = await contrasts("input[type=range]", i)
    const track = middle(rows), offTrack = rows[(rows.length >> 1) - 6]
    check(track.filter(isInk).length > track.length / 2, `${theme}: slider ${i + 1} has no track.`)
    const button = (offTrack.findIndex(isInk) + offTrack.findLastIndex(isInk)) / 2
    check(button > 0 && Math.abs(button - along * track.length) < 15, `${theme}: slider ${i + 1} has no button.`)
  }

  // The last few pixels are left out, since they may be the outline of a full bar.
  for (const [i, score] of [91.6, 86.4, 75.0].entries()) {
    const row = middle(await contrasts(".race .bar", i))
    const length = 100 * row.slice(0, -3).findLastIndex(isInk) / row.length
    check(Math.abs(length - score) < 1, `${theme}: bar ${i + 1} doesn't show ${score}.`)
  }

  for (const i of [0, 1, 2]) {
    const rows = await contrasts(".ribbon li", i)
    const ends = rows.filter(row => row.slice(-3).some(isInk))
    check(ends.length > 0.8 * rows.length, `${theme}: stretch ${i + 1} of the band has no end.`)
  }
}

// An element that has no words says all that it has to by its paint. Returns those in the page.
const findPainted = () => inPage(() => [...document.querySelectorAll("main *")].flatMap((element, index) => {
  const style = getComputedStyle(element), box = element.getBoundingClientRect()
  const isPainted = style.backgroundImage !== "none" || style.backgroundColor !== "rgba(0, 0, 0, 0)"
  const isShown = element.checkVisibility({ opacityProperty: true }) && box.width > 2 && box.height > 2
  const name = `<${element.localName} class="${element.className}">`
  return isPainted && isShown && element.textContent === "" ? [{ index, name }] : []
}))

const strongest = async index => (await contrasts("main *", index)).flat().reduce((a, b) => Math.max(a, b))

try {
  const { targetId } = await send("Target.createTarget", { url: "about:blank" })
  sessionId = (await send("Target.attachToTarget", { targetId, flatten: true })).sessionId
  await send("Emulation.setDeviceMetricsOverride", { width: 1280, height: 3000, deviceScaleFactor: 1, mobile: false })
  await send("Page.navigate", { url: `http://127.0.0.1:${server.address().port}/` })
  while (!await inPage(() => document.querySelector(".race .bar") !== null)) await sleep(50)

  const painted = await findPainted()
  assert(painted.length > 0)
  for (const part of painted) part.usual = await strongest(part.index)

  for (const theme of ["light", "dark"]) {
    await setColors("active", theme)
    await checkSamples(theme)
    for (const { index, name, usual } of painted) {
      check(await strongest(index) >= Math.min(usual, clear), `${theme}: ${name} is fainter than usual.`)
    }
  }
} finally {
  await send("Browser.close")
  await closed
  server.close()
  fs.rmSync(profile, { recursive: true, maxRetries: 5 })
}
