// Steps for playing the built page. It gets frames only when a step gives it some.

// This runs in the page, before the game does.
function addSteps() {
  const requestRealFrame = requestAnimationFrame.bind(window)
  const waiting = new Map()
  let now = 0, lastId = 0, restoring
  window.requestAnimationFrame = callback => (waiting.set(++lastId, callback), lastId)
  window.cancelAnimationFrame = id => waiting.delete(id)

  const chamber = () => document.querySelector("#chamber")
  const settle = () => new Promise(resolve => requestRealFrame(() => setTimeout(resolve)))

  async function frame(milliseconds) {
    now += milliseconds
    const due = [...waiting.values()]
    waiting.clear()
    for (const callback of due) callback(now)
    await settle()
  }

  // Reading the chamber's own pixels would make Chromium move it off the GPU.
  function copyOfChamber() {
    const copy = new OffscreenCanvas(chamber().width, chamber().height)
    const pen = copy.getContext("2d", { willReadFrequently: true })
    pen.drawImage(chamber(), 0, 0)
    return pen
  }

  const digest = async bytes => new Uint32Array(await crypto.subtle.digest("SHA-256", bytes)).join()

  window.steps = {
    async load() {
      while (!chamber()) await settle()
      await frame(0)
    },

    async click(label) {
      const buttons = [...document.querySelectorAll("button")]
      buttons.find(button => button.textContent.trim() === label).click()
      await settle()
      await frame(0)
    },

    // Four frames a second is the fewest at which the round keeps up with the clock.
    async play(seconds) {
      for (let i = 0; i < 4 * seconds; i++) await frame(250)
    },

    colorAt({ x, y }) {
      const scale = chamber().width / 30.5
      const pixel = copyOfChamber().getImageData(x * scale, (30.5 - y) * scale, 1, 1)
      const [red, green, blue] = pixel.data
      return { red, green, blue }
    },

    score: () => Number(document.querySelector("#score").textContent),

    // Draws a frame in which no time passes, and sums up all of its pixels.
    async look() {
      await frame(0)
      return digest(copyOfChamber().getImageData(0, 0, chamber().width, chamber().height).data)
    },

    async savePicture() {
      const createUrl = URL.createObjectURL
      const saved = new Promise(resolve => {
        URL.createObjectURL = file => (resolve(file), createUrl(file))
      })

      await this.click("Save picture")
      return digest(await (await saved).arrayBuffer())
    },

    expectReset() {
      // A page goes on drawing while its graphics are lost.
      chamber().addEventListener("contextlost", () => frame(0), { once: true })
      restoring = new Promise((resolve, reject) => {
        chamber().addEventListener("contextrestored", () => resolve(), { once: true })
        setTimeout(() => reject(new Error("the graphics weren't lost and restored")), 60_000)
      })
    },

    awaitReset: () => restoring,
  }
}

export async function openGame({ address, browser, tab }, path) {
  async function step(name, argument) {
    const expression = `steps.${name}(${JSON.stringify(argument)})`
    const { result, exceptionDetails } =
      await tab("Runtime.evaluate", { expression, awaitPromise: true, returnByValue: true })
    if (exceptionDetails) throw new Error(`${name}: ${exceptionDetails.exception.description}`)
    return result.value
  }

  // A phone's small canvas is quick to draw.
  const phone = { width: 360, height: 640, deviceScaleFactor: 1, mobile: true }
  await tab("Emulation.setDeviceMetricsOverride", phone)
  await browser("Browser.setDownloadBehavior", { behavior: "deny" })
  await tab("Page.enable")
  await tab("Page.addScriptToEvaluateOnNewDocument", { source: `(${addSteps})()` })
  await tab("Page.navigate", { url: address + path })
  await step("load")
  return {
    click: label => step("click", label),
    play: seconds => step("play", seconds),
    colorAt: place => step("colorAt", place),
    score: () => step("score"),
    look: () => step("look"),
    savePicture: () => step("savePicture"),
    holdSpace: () => tab("Input.dispatchKeyEvent", { type: "keyDown", key: " ", code: "Space" }),

    async resizeAndReturn() {
      for (const width of [320, phone.width]) {
        await tab("Emulation.setDeviceMetricsOverride", { ...phone, width })
        await step("look")
      }
    },

    // `meanwhile` runs as the graphics go, and this returns its answer once they're restored.
    async resetGraphics(meanwhile = () => {}) {
      await step("expectReset")
      await browser("Browser.crashGpuProcess")
      const answer = await meanwhile()
      await step("awaitReset")
      return answer
    },
  }
}
