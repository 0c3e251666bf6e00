#!/usr/bin/env node
// A move that was saved just as its page was left outlasts a crash, once the next page has shown it for five
// seconds.
import { setTimeout as sleep } from "node:timers/promises"
import { Browser, expect_soon } from "./support/chromium.mjs"

const leaf = "/?cousins=COLD-CORD-WARM"
const begun = ["1", "2", "2", "–"]

const browser = await Browser.open("/")
const shown = () => browser.texts("[role=alert], .tally dd")
await browser.write("MINK")
await sleep(1000)
await browser.visit(`${leaf}&slow`)
await browser.write("WORD")
await browser.visit(leaf)
await expect_soon(shown, begun)
await sleep(5000)
await browser.crash(leaf, { is_worst: true })
await expect_soon(shown, begun)
process.exit(0)
