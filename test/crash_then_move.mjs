#!/usr/bin/env node
// What the player does before a crash's losses have come back doesn't take their place.
import { setTimeout as sleep } from "node:timers/promises"
import { Browser, expect_soon } from "./support/chromium.mjs"

const unsaved = "Your latest cards aren’t saved, and will be lost when you leave."
const kept = ["Streak: 1 day", "3", "3", "1", "3", "unaided"]
const soup = "/?cousins=BEET-BEAN-BOOT"

const browser = await Browser.open("/?day=today")
const expect_shown = expected => expect_soon(() => browser.texts(".streak, [role=alert], .tally dd"), expected)
const finish_recovery = () => browser.run("is_busy = false")

async function write(...words) {
  for (const word of words) await browser.write(word)
}

await write("PEAT", "NEAT", "PEAL")
await sleep(5000)

// A move gives way to its own puzzle's cards.
await browser.crash("/?day=today&slow", { is_worst: true })
await write("TEAR")
await expect_shown(["Streak: 0 days", unsaved, "1", "3", "2", "–"])
await finish_recovery()
await expect_shown(kept)

// So does one on another puzzle, if the player leaves at once.
await browser.crash(`${soup}&slow`, { is_worst: true })
await write("MEAN")
await browser.visit("/?day=today")
await expect_shown(kept)

// One that has been warned of is given up, if the player leaves.
await browser.crash(`${soup}&slow`, { is_worst: true })
await write("MEAN")
await expect_shown([unsaved, "1", "2", "3", "–"])

// Otherwise, moves and help on another puzzle are added to what comes back.
await browser.visit(`${soup}&slow`)
await browser.press("Hint")
await write("BEAT", "BOAT")
await expect_shown([unsaved, "2", "2", "1", "2", "with 1 hint"])
await finish_recovery()
await expect_shown(["2", "2", "1", "2", "with 1 hint"])
await browser.visit("/?day=today")
await expect_shown(kept)
await browser.visit(soup)
await expect_shown(["2", "2", "1", "2", "with 1 hint"])

// If nothing had been lost, moves that are waiting outlast a reload, and then another.
for (const word of ["WORD", "WORM"]) {
  await browser.visit("/?cousins=COLD-CORD-WARM&slow")
  await write(word)
}

await browser.visit("/?cousins=COLD-CORD-WARM&slow")
await expect_shown(["2", "2", "1", "2", "unaided"])

// Throwing away waits too.
await browser.press("Recipes")
await browser.press("Throw away COLD CORD WARM")
await browser.press("Throw it away")
await sleep(500)
await expect_soon(() => browser.texts(".leaves small"), ["COLD CORD WARM"])
await finish_recovery()
await expect_soon(() => browser.texts(".leaves small"), [])
await browser.visit("/?cousins=COLD-CORD-WARM")
await expect_shown(["0", "2", "2", "–"])
process.exit(0)
