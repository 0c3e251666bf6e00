#!/usr/bin/env node
// Two browsers play the same random session, and one of them keeps crashing, five seconds after its last
// step. It has to show all that the other does.
import { setTimeout as sleep } from "node:timers/promises"
import { Browser, expect_soon } from "./support/chromium.mjs"

// Each one's words finish it on target.
const daily = { address: "/?day=today", words: ["PEAT", "NEAT", "PEAL"] }
const recipe = { address: "/?cousins=BEET-BEAN-BOOT", words: ["BEAT", "BOAT"] }
const leaf = { address: "/?cousins=COLD-CORD-WARM", words: ["WORD", "WORM"] }
const puzzles = [daily, recipe, leaf]

const steps = {
  write: (browser, { words }) => browser.write(words[0]),
  start_over: browser => browser.press("Start over"),
  hint: browser => browser.press("Hint"),
  look: (browser, puzzle) => puzzle === daily || browser.press("Show the target’s tree"),
  async finish(browser, { words }) {
    for (const word of words) await browser.write(word)
  },
  async throw_away(browser) {
    await browser.press("Recipes")
    if ((await browser.texts(".leaves a")).length === 0) return
    await browser.press("Throw away COLD CORD WARM")
    await browser.press("Throw it away")
    await expect_soon(() => browser.texts(".leaves a"), [])
  },
}

let seed = 2027
function draw(choices) {
  seed = seed * 48271 % 2147483647
  return choices[(seed >> 8) % choices.length]
}

const shown = browser => browser.texts(".streak, [role=alert], .tally dd, .story li, .tin .record, .leaves a")
const browsers = await Promise.all([Browser.open("/"), Browser.open("/")])
const [steady, crashing] = browsers

async function take(step, puzzle) {
  console.log(step, puzzle.address)
  await Promise.all(browsers.map(async browser => {
    await browser.visit(puzzle.address)
    await steps[step](browser, puzzle)
  }))
}

async function compare() {
  for (const { address } of puzzles) {
    await Promise.all(browsers.map(browser => browser.visit(address).then(() => browser.press("Recipes"))))
    await expect_soon(() => shown(crashing), await shown(steady))
  }
}

// Each round ends on a different kind of step, since a later save would make up for one that was missed.
for (const round of [
  [["write", recipe], ["write", leaf], ["throw_away", recipe]],
  [["look", leaf], ["hint", daily]],
  [["finish", daily]],
]) {
  for (let count = 0; count < 4; count++) {
    await take(draw(["write", "start_over", "hint", "look", "throw_away"]), draw(puzzles))
  }

  for (const [step, puzzle] of round) await take(step, puzzle)
  await sleep(5000)
  await crashing.crash("/", { is_worst: true })
  await compare()
}

// Help only shows in the mark of a new best.
for (const puzzle of puzzles) await take("finish", puzzle)
await compare()
process.exit(0)
