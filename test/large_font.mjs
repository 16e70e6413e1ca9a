#!/usr/bin/env node
// With a large font, a seed that's lifted stays in the fingers as the lens's words change.
import assert from "node:assert/strict"
import { with_chromium } from "./chromium.mjs"

const picture = () => document.querySelector(".meadow").getBoundingClientRect().toJSON()
const tail_reads = words => document.querySelector(".tail").textContent == words

// Where seed 4's neck is, in the meadow's units, after these many frames.
async function neck_after(frames) {
  for (let i = 0; i < frames; i++) await new Promise(requestAnimationFrame)
  const [x, y] = document.querySelector("#seed-4 .strain").getAttribute("d").match(/-?[\d.]+/g)
  return { x: Number(x), y: Number(y) }
}

async function lift_seed(tab, is_scrolled) {
  await tab.run(() => document.querySelector(".tool-fingers").click())
  for (let i = 0; i < 2; i++) await tab.run(() => document.querySelector(".lens button").click())
  let neck = await tab.run(neck_after, 0), last
  do [last, neck] = [neck, await tab.run(neck_after, 10)]
  while (neck.y < 280 || Math.hypot(neck.x - last.x, neck.y - last.y) > 1)
  await tab.until(tail_reads, "Tail braced on the soil")
  if (is_scrolled) await tab.run(() => scrollTo(0, document.documentElement.scrollHeight))

  const before = await tab.run(picture), scale = before.width / 1000
  const mouse = (type, x, y) => tab.send("Input.dispatchMouseEvent", {
    type, x: before.x + x * scale, y: before.y + y * scale, button: "left", buttons: 1,
  })

  await mouse("mousePressed", neck.x, neck.y)
  await mouse("mouseMoved", neck.x, 10)
  await tab.until(tail_reads, "Tail swinging free")
  await mouse("mouseMoved", neck.x + 1, 10)
  assert.deepEqual(await tab.run(picture), before, "the picture moved")
  assert.ok((await tab.run(neck_after, 40)).y < 20, "the seed fell")
  await mouse("mouseReleased", neck.x + 1, 10)
  await tab.until(() => !document.querySelector(".put-back").disabled)
}

await with_chromium(async open_tab => {
  for (const [font, width, height, is_scrolled] of [
    [20, 960, 950, false], [24, 960, 950, false], [20, 1366, 650, true],
  ]) {
    const tab = await open_tab(font, width, height)
    await lift_seed(tab, is_scrolled).catch(error => {
      console.log(`With a font of ${font} in ${width}×${height}: ${error.message}`)
      process.exitCode = 1
    })
    await tab.close()
  }
})
