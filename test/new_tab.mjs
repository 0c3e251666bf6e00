#!/usr/bin/env node
// Today's recipe opens in another tab if Ctrl is held, and this tab stays on its puzzle.
import { Browser, expect_soon } from "./support/chromium.mjs"

const browser = await Browser.open("/")
await browser.press("Recipes")
await browser.click_with_ctrl(".tin nav a")
await expect_soon(() => browser.addresses(), ["/", "/?day=today"])
await expect_soon(() => browser.texts(".recipe h2, .tin"), ["1. Sunday Loaf"])
process.exit(0)
