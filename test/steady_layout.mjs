#!/usr/bin/env node
// Fingers let go if the picture shifts, so no words or figures may move it, with any font or window.
// Nor may they change the page's size, which would move a page that's scrolled to its end.
import { with_chromium } from "./chromium.mjs"

const fonts = [16, 18, 20, 22, 24]
const heights = [375, 650, 950]
const widths = [
  320, 340, 360, 375, 390, 430, 480, 520, 560, 600, 656, 660, 700, 740, 800, 860, 900, 959, 960,
  1024, 1200, 1366, 1920,
]

// Empties the kept garden before the page reads it, as if the ants had had every seed.
function lose_every_seed() {
  const garden = JSON.parse(localStorage.garden)
  Object.assign(garden.meadow, { seeds: [], taken: garden.meadow.scattered })
  localStorage.garden = JSON.stringify(garden)
}

// Plays the page, and copies it with no seeds, by day and by night. The drawings are left out of the
// copies, to save time. Then it copies the night with other words.
async function copy_scenes() {
  const all = (selector, root = document) => [...root.querySelectorAll(selector)]
  const shows = words => document.body.innerText.includes(words)
  async function copy_when(words) {
    while (!shows(words)) await new Promise(requestAnimationFrame)
    const copy = document.querySelector("main").cloneNode(true)
    for (const drawing of all(".stage svg, .glass", copy)) drawing.replaceChildren()
    for (const dialog of all("dialog", copy)) dialog.remove()
    return copy
  }

  const click = words => all("button, label")
    .find(it => (it.ariaLabel ?? it.textContent.trim()) == words).click()

  const bare = await copy_when("There's no seed")
  click("Start over")
  await copy_when("Clear the ground")
  click("Clear the ground")
  const day = await copy_when("Seed 2")
  click("Days and nights")
  click("4×")
  const night = await copy_when("Back at dawn")

  window.texts_in = root => all("*", root).flatMap(it => [...it.childNodes])
    .filter(node => node.nodeType == Node.TEXT_NODE && node.data.trim() != "")

  // Only titles, labels and buttons are trusted to keep to the words that the scenes give them.
  function with_every_text(words) {
    const copy = night.cloneNode(true)
    for (const text of texts_in(copy)) {
      if (!text.parentElement.closest("h1, dt, label, button")) text.data = words
    }
    return copy
  }

  const longest = night.cloneNode(true)
  for (const [selector, words] of Object.entries({
    ".tally div:nth-child(n + 3) dd": "9999",
    ".hour strong": "Night 999",
    ".lens h2": "Seed 20006",
    ".tail": "Tail braced on a neighbor",
    ".rhythm": "Unwound: wait for dawn",
    ".twist": "888° of 400°",
  })) {
    for (const element of all(selector, longest)) texts_in(element.parentElement)
      .findLast(text => element.contains(text)).data = words
  }

  const [short, endless] = [with_every_text("1"), with_every_text("Wordy words 9999 ".repeat(20))]
  window.scenes = { day, night, bare, longest, short, endless }
  window.requestAnimationFrame = () => 0
}

// Shows each scene in turn, and says what's wrong.
function find_faults() {
  function layout_of(scene) {
    document.querySelector("main").replaceWith(scene)
    const { x, y, width, height } = scene.querySelector(".meadow").getBoundingClientRect()
    const { scrollWidth, scrollHeight, clientWidth, clientHeight } = document.documentElement
    return [x, y, width, height, scrollWidth, scrollHeight, clientWidth, clientHeight].join(" ")
  }

  const usual = layout_of(scenes.day)
  const faults = Object.keys(scenes)
    .filter(name => layout_of(scenes[name]) != usual)
    .map(name => `the layout changes in the scene "${name}"`)

  // It would be no cure to cut real words off, or to let them run over each other.
  layout_of(scenes.longest)
  const lines = texts_in(scenes.longest)
    .filter(text => text.parentElement.closest(".tally, .bench"))
    .filter(text => text.parentElement.checkVisibility({ visibilityProperty: true }))
    .flatMap(text => {
      const range = new Range()
      range.selectNode(text)

      // A line's box is taller than its letters.
      return [...range.getClientRects()].map(({ x, y, width, height }) => ({
        text, box: new DOMRect(x + 1, y + height / 4, width - 2, height / 2),
      }))
    })

  const is_within = (a, b) =>
    a.left >= b.left && a.right <= b.right && a.top >= b.top && a.bottom <= b.bottom
  const overlap = (a, b) =>
    a.left < b.right && b.left < a.right && a.top < b.bottom && b.top < a.bottom
  for (const { text, box } of lines) {
    const panel = text.parentElement.closest(".tally, .lens, .timing, .toolbox")
    if (!is_within(box, panel.getBoundingClientRect())) faults.push(`"${text.data}" doesn't fit`)
    if (lines.some(other => other.text != text && overlap(box, other.box))) {
      faults.push(`"${text.data}" runs into other words`)
    }
  }

  return faults
}

await with_chromium(async open_tab => {
  const tab = await open_tab(16, 390, 800), failures = []
  await tab.until(() => localStorage.garden != null)
  await tab.send("Page.enable")
  await tab.send("Page.addScriptToEvaluateOnNewDocument", { source: `(${lose_every_seed})()` })
  await tab.send("Page.reload")
  await tab.until(() => document.querySelector(".nothing") != null)
  await tab.run(copy_scenes)

  // A touch screen has larger buttons.
  for (const [font, is_touch] of [...fonts.map(font => [font, false]), [16, true], [24, true]]) {
    await tab.send("Page.setFontSizes", { fontSizes: { standard: font } })
    await tab.send("Emulation.setTouchEmulationEnabled", { enabled: is_touch })
    for (const [width, height] of widths.flatMap(width => heights.map(height => [width, height]))) {
      await tab.resize(width, height)
      const faults = await tab.run(find_faults)
      const setting = `With a font of ${font} in ${width}×${height}${is_touch ? ", by touch" : ""}`
      if (faults.length > 0) failures.push(`${setting}: ${faults.join("; ")}`)
    }
  }

  for (const failure of failures) console.log(failure)
  if (failures.length > 0) process.exitCode = 1
})
