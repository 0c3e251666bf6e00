#!/usr/bin/env node
// The tin opens the day that's pressed, however long the device has slept.
import { Browser, expect_soon } from "./support/chromium.mjs"

const browser = await Browser.open("/")
const shown = () => browser.texts(".recipe h2, [role=alert]")

await browser.sleep_for(13)
await browser.press("Recipes")
await browser.sleep_for(10)
await browser.press("Today’s recipe")
await expect_soon(shown, ["2 March 2027"])
await expect_soon(() => browser.run("[...document.querySelectorAll('[data-word]')].map(it => it.dataset.word).sort()"),
  ["BATS", "HARE", "OARS", "PAYS", "SAWS"])
for (const word of ["BARS", "BAYS", "BARE", "SAYS"]) await browser.write(word)
await expect_soon(() => browser.texts(".streak"), ["Streak: 1 day"])

// Every mix of what the address names, how long ago it was opened, and a sleep with the tin open.
let today = Date.UTC(2027, 2, 2)
const day = 86_400_000
const title = date => new Date(date).toLocaleDateString("en-GB", { dateStyle: "long", timeZone: "UTC" })
const query = date => `?day=${new Date(date).toISOString().slice(0, 10)}`

async function pass(days) {
  await browser.sleep_for(24 * days)
  today += days * day
}

for (const days_ahead of ["today", -1, 0, 1, 2]) {
  for (const [before_tin, in_tin] of [[0, 0], [0, 1], [1, 0], [3, 0], [3, 1]]) {
    for (const presses_today of [true, false]) {
      const named = today + (days_ahead === "today" ? 0 : days_ahead * day)
      await browser.visit(`/${days_ahead === "today" ? "?day=today" : query(named)}`)
      const opened = await shown()
      await pass(before_tin)
      await browser.press("Recipes")
      const past = Math.min(named, today - day)
      await pass(in_tin)
      await expect_soon(shown, opened)
      await browser.press(presses_today ? "Today’s recipe" : title(past))
      const pressed = presses_today ? today : past
      await expect_soon(shown, [title(pressed)])
      await expect_soon(() => browser.run("location.search"), query(pressed))
    }
  }
}

process.exit(0)
