#!/usr/bin/env node
// A day that has been shown as kept for five seconds outlasts a crash.
import { setTimeout as sleep } from "node:timers/promises"
import { Browser, expect_soon } from "./support/chromium.mjs"

const kept = ["Streak: 1 day", "3", "3", "1", "3", "unaided"]

const browser = await Browser.open("/?day=today")
const shown = () => browser.texts(".streak, [role=alert], .tally dd")
for (const [word, pause] of [["PEAT", 6000], ["NEAT", 6000], ["PEAL", 0]]) {
  await browser.write(word)
  await sleep(pause)
}

await expect_soon(shown, kept)
await sleep(5000)
await browser.crash("/?day=today")
await expect_soon(shown, kept)
process.exit(0)
