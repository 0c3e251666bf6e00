#!/usr/bin/env node
// A tin that was left open while the device slept still opens the day that's pressed.
import { Browser, expect_soon } from "./support/chromium.mjs"

const browser = await Browser.open("/")
const shown = () => browser.texts(".recipe h2, [role=alert]")

await browser.sleep_for(13)
await browser.press("Recipes")
await browser.sleep_for(10)
await browser.press("Today’s recipe")
await expect_soon(shown, ["2 March 2027"])
await expect_soon(() => browser.run("[...document.querySelectorAll('[data-word]')].map(it => it.dataset.word).sort()"),
  ["BATS", "HARE", "OARS", "PAYS", "SAWS"])
for (const word of ["BARS", "BAYS", "BARE", "SAYS"]) await browser.write(word)
await expect_soon(() => browser.texts(".streak"), ["Streak: 1 day"])
process.exit(0)
