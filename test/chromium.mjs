// Opens the built page in Chromium, for what a page test can't do, such as set the browser's font.
import { spawn } from "node:child_process"
import { once } from "node:events"
import { existsSync, mkdtempSync, readFileSync } from "node:fs"
import { rm } from "node:fs/promises"
import { createServer } from "node:http"
import { tmpdir } from "node:os"
import { extname, join } from "node:path"

const types = { ".html": "text/html", ".js": "text/javascript", ".css": "text/css" }
const time_limit_ms = 10 * 60 * 1000

function serve(request, response) {
  const file = join(process.env.SITE, request.url == "/" ? "index.html" : request.url)
  if (!existsSync(file)) return response.writeHead(404).end()
  response.writeHead(200, { "content-type": types[extname(file)] ?? "text/plain" })
  response.end(readFileSync(file))
}

function find_chromium() {
  const names = ["chrome-headless-shell", "chromium", "chromium-browser", "google-chrome"]
  const paths = process.env.PATH.split(":").flatMap(folder => names.map(name => join(folder, name)))
  return process.env.CHROME_PATH ?? process.env.CHROME ?? paths.find(existsSync)
}

// Gives a function that sends one command of the DevTools protocol, and waits for its answer.
function connect(chromium) {
  const waiting = new Map()
  let sent = 0, unread = ""
  chromium.stdio[4].setEncoding("utf8").on("data", chunk => {
    const messages = (unread + chunk).split("\0")
    unread = messages.pop()
    for (const message of messages.map(text => JSON.parse(text))) waiting.get(message.id)?.(message)
  })

  return (method, params, sessionId) => new Promise((resolve, reject) => {
    waiting.set(++sent, ({ result, error }) => error ? reject(Error(error.message)) : resolve(result))
    chromium.stdio[3].write(JSON.stringify({ id: sent, method, params, sessionId }) + "\0")
  })
}

// A first visit, in a browser whose font is this many pixels.
async function open_tab(command, address, font, width, height) {
  const { browserContextId } = await command("Target.createBrowserContext")
  const { targetId } = await command("Target.createTarget", { url: "about:blank", browserContextId })
  const { sessionId } = await command("Target.attachToTarget", { targetId, flatten: true })
  const send = (method, params) => command(method, params, sessionId)
  const tab = {
    send,
    close: () => command("Target.disposeBrowserContext", { browserContextId }),
    resize: (width, height) => send("Emulation.setDeviceMetricsOverride", {
      width, height, deviceScaleFactor: 1, mobile: false,
    }),

    // Calls the function in the page, and gives what it returns.
    async run(code, ...values) {
      const { result, exceptionDetails } = await send("Runtime.evaluate", {
        expression: `(${code})(...${JSON.stringify(values)})`, awaitPromise: true, returnByValue: true,
      })
      if (exceptionDetails) throw Error(result.description)
      return result.value
    },

    // A page that's still loading may give no answer.
    async until(condition, ...values) {
      for (let tries = 0; tries < 1200; tries++) {
        if (await tab.run(condition, ...values).catch(() => false)) return
        await new Promise(resolve => setTimeout(resolve, 50))
      }
      throw Error(`this never came true: ${condition}`)
    },
  }

  await send("Page.setFontSizes", { fontSizes: { standard: font } })
  await tab.resize(width, height)
  await send("Page.navigate", { url: address })
  await tab.until(() => document.querySelector(".meadow") != null)
  return tab
}

// Calls `use` with a function that opens a tab, and then stops the browser and the server.
export async function with_chromium(use) {
  const server = createServer(serve).listen(0, "127.0.0.1")
  await once(server, "listening")
  const profile = mkdtempSync(join(tmpdir(), "seeds-"))
  const flags = ["--headless", "--remote-debugging-pipe", `--user-data-dir=${profile}`]

  // Chromium won't start as root with its sandbox on.
  if (process.getuid() == 0) flags.push("--no-sandbox")
  const chromium = spawn(find_chromium(), flags, {
    stdio: ["ignore", "ignore", "ignore", "pipe", "pipe"], timeout: time_limit_ms,
  })

  const command = connect(chromium), stopped = once(chromium, "close")
  const address = `http://127.0.0.1:${server.address().port}/`
  try {
    await Promise.race([
      use((font, width, height) => open_tab(command, address, font, width, height)),
      stopped.then(() => { throw Error("Chromium stopped") }),
    ])
  } finally {
    chromium.kill()
    await stopped
    server.close()

    // Chromium's helpers may still be writing there. Unlike rmSync, this looks again as it retries.
    await rm(profile, { recursive: true, force: true, maxRetries: 10 })
  }
}
