// Opens the built site in a frame of another page, in Chromium. A test's own tab can't be hidden
// from layout, be given no width or height, or turn its wheel with a key held.
import { spawn } from "node:child_process"
import { once } from "node:events"
import { mkdtempSync, readFileSync, rmSync } from "node:fs"
import { createServer } from "node:http"
import { tmpdir } from "node:os"
import { extname, join } from "node:path"
import { setTimeout as sleep } from "node:timers/promises"

const types = { ".html": "text/html", ".js": "text/javascript", ".css": "text/css" }

function serve(request, response) {
  const file = request.url == "/" ? "/index.html" : request.url
  try {
    const body = file == "/host.html" ? '<body style="margin: 0">' : readFileSync(join(process.env.SITE, file))
    response.writeHead(200, { "content-type": types[extname(file)] ?? "" }).end(body)
  } catch {
    response.writeHead(404).end()
  }
}

// Returns a function that sends one command of Chromium's DevTools protocol, and gives its result.
function connect(chromium) {
  const waiting = []
  let unread = ""
  chromium.stdio[4].on("data", chunk => {
    const messages = (unread + chunk).split("\0")
    unread = messages.pop()
    for (const message of messages.map(text => JSON.parse(text))) waiting[message.id]?.(message)
  })

  return (method, params, sessionId) => new Promise((resolve, reject) => {
    const id = waiting.push(reply => reply.error ? reject(reply.error) : resolve(reply.result)) - 1
    chromium.stdio[3].write(JSON.stringify({ id, method, params, sessionId }) + "\0")
  })
}

// `run` evaluates JavaScript in the outer page, and `send` sends its tab a command.
function frameIn(run, send) {
  const inner = "document.querySelector('iframe').contentWindow"
  const find = selector => `${inner}.document.querySelector(${JSON.stringify(selector)})`
  const frame = {
    // A size is [width, height] or "hidden".
    resize: size => run(`document.querySelector("iframe").style = "${styleOf(size)}"`),
    visit: address => run(`${inner}.location.hash = "${address}"`),
    click: selector => run(`${find(selector)}.click()`),
    async turnWheel(selector, deltaY, key) {
      const box = await run(`${find(selector)}.getBoundingClientRect().toJSON()`)
      const at = { x: box.x + box.width / 2, y: box.y + box.height / 2 }
      const turn = { deltaX: 0, deltaY, modifiers: { ctrl: 2, shift: 8 }[key] }
      await send("Input.dispatchMouseEvent", { type: "mouseWheel", ...at, ...turn })
    },

    async open(address, size) {
      await run(`document.body.innerHTML = '<iframe src="/${address}" style="${styleOf(size)}">'`)
      await frame.until("it has loaded", shown => shown.year)
    },

    read: () => run(`({
      year: ${find(".year")}?.textContent,
      framing: ${find("canvas")}?.dataset.framing,
      marker: ${find(".marker")}?.style.left,
      rowScroll: ${find(".others")}?.scrollLeft,
      isBroken: ${find("body")}?.textContent.includes("Something went wrong"),
    })`),

    // The time allowed is generous, since this goes by the real clock.
    async until(what, holds) {
      for (let tries = 0; ; tries++) {
        const shown = await frame.read()
        if (shown.isBroken) throw Error(`The page says "Something went wrong" before ${what}.`)
        if (await holds(shown)) return shown
        if (tries == 300) throw Error(`It never came true that ${what}: ${JSON.stringify(shown)}`)
        await sleep(50)
      }
    },

    // Waits for one of the things that `read` gives to leave its first value, and come to rest.
    async settled(name, first) {
      const isSteady = async shown => {
        for (let i = 0; i < 5; i++) await run(`new Promise(done => requestAnimationFrame(done))`)
        return shown[name] != first && shown[name] == (await frame.read())[name]
      }

      return (await frame.until(`its ${name} has moved and come to rest`, isSteady))[name]
    },

    // The framing that an address comes to rest on in a window that has always had this size.
    async usualCloseUp(address, size) {
      await frame.open(address, size)
      return frame.settled("framing", "1 0 0")
    },
  }

  return frame
}

function styleOf(size) {
  return size == "hidden" ? "display: none" : `border: 0; width: ${size[0]}px; height: ${size[1]}px`
}

export async function withFrame(test) {
  const server = createServer(serve).listen(0, "127.0.0.1")
  await once(server, "listening")
  const profile = mkdtempSync(join(tmpdir(), "framed-"))
  const chromium = spawn(
    process.env.CHROME_PATH ?? process.env.CHROME ?? "chromium",
    ["--headless", "--no-sandbox", "--remote-debugging-pipe", `--user-data-dir=${profile}`],
    { stdio: ["ignore", "ignore", "ignore", "pipe", "pipe"] },
  )

  const send = connect(chromium)
  try {
    const { targetId } = await send("Target.createTarget", { url: "about:blank" })
    const { sessionId } = await send("Target.attachToTarget", { targetId, flatten: true })
    const url = `http://127.0.0.1:${server.address().port}/host.html`
    await send("Page.navigate", { url }, sessionId)
    const run = async expression => {
      const options = { expression, returnByValue: true, awaitPromise: true }
      const { result, exceptionDetails } = await send("Runtime.evaluate", options, sessionId)
      if (exceptionDetails) throw Error(result.description)
      return result.value
    }

    while (!await run(`location.href == "${url}" && document.readyState == "complete"`)) await sleep(50)
    await test(frameIn(run, (method, params) => send(method, params, sessionId)))
  } finally {
    send("Browser.close")
    await once(chromium, "exit")
    server.close()
    rmSync(profile, { recursive: true, force: true, maxRetries: 10 })
  }
}
