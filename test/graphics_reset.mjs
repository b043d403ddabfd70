#!/usr/bin/env node
// Restarts Chromium's GPU process under the built page, as a driver's reset does. A page test
// can't, since its `lose_gpu` leaves a 2D canvas alone.
import assert from "node:assert/strict"
import { withChromium } from "./helpers/chromium.mjs"
import { openGame } from "./helpers/game.mjs"

// This is in spacings, from the left wall and from the floor.
const seed = { x: 15.5, y: 0.5 }

await withChromium(async chromium => {
  const game = await openGame(chromium, "/?mineral=ice&rain=41")
  await game.click("Start the rain")
  await game.play(6)
  await game.resetGraphics()
  await game.play(0.25)
  assert((await game.colorAt(seed)).blue > 100, "the seed is drawn after a reset")
})
