#!/usr/bin/env node
// Restarts Chromium's GPU process under the built page, as a driver's reset does. A page test
// can't, since its `lose_gpu` leaves a 2D canvas alone.
import assert from "node:assert/strict"
import { test } from "node:test"
import { withChromium } from "./helpers/chromium.mjs"
import { openGame } from "./helpers/game.mjs"

// This is in spacings, from the left wall and from the floor.
const seed = { x: 15.5, y: 0.5 }

const playIce41 = steps =>
  withChromium(async chromium => steps(await openGame(chromium, "/?mineral=ice&rain=41")))

await test("after a reset, the round, its slice and the next round can all be seen", () =>
  playIce41(async game => {
    await game.click("Start the rain")
    await game.play(6)
    await game.resetGraphics()
    await game.play(0.25)
    assert((await game.colorAt(seed)).blue > 100, "the seed is drawn")
    await game.play(64)
    assert.equal(await game.score(), 380)
    assert((await game.colorAt(seed)).blue > 210, "the slice is in full color")
    await game.click("Grow another")
    assert((await game.colorAt(seed)).blue > 210, "the next seed is drawn")
  }))

await test("every screen looks the same after a reset, and so does a saved picture", t =>
  playIce41(async game => {
    const check = screen => t.test(screen, async () => {
      // This repaints everything, so each screen is judged apart from the resets before it.
      await game.resizeAndReturn()
      const before = await game.look()
      assert((await game.colorAt(seed)).blue > 100, "there's something to see")
      await game.resetGraphics()
      assert.equal(await game.look(), before)
    })

    await check("the demo")
    await game.click("Start the rain")
    await game.play(6)
    await game.holdSpace()
    await game.play(0.75)
    await check("a round, with atoms melting")
    await game.click("Pause")
    await check("a pause")
    await game.click("Resume")
    await game.play(64)

    const picture = await game.savePicture()
    await check("the verdict")
    await t.test("a picture that's saved after a reset", async () => {
      assert.equal(await game.savePicture(), picture)
    })

    await t.test("a picture that's saved during one", async () => {
      assert.equal(await game.resetGraphics(game.savePicture), picture)
    })

    await game.click("Watch it grow")
    await game.play(6.75)
    await check("a replay")
    await game.click("Stop")
    await check("a stopped replay")
    await game.click("Take over from here")
    await check("a practice's countdown")
  }))
