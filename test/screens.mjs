#!/usr/bin/env node
// Stet's page tests can't play a CSS animation, hold a mouse's other buttons or make the browser fail
// to make a file. This does those to the built site, in Chromium.
import { runInChromium } from "./chromium/run.mjs"

const apology = "This browser couldn't make a file of the picture."

await runInChromium("test/screens/probe.js", async ({ send, call, lookAway, setMedia }) => {
  const failures = []

  function expect(what, actual, expected) {
    const [is, shouldBe] = [actual, expected].map(value => JSON.stringify(value))
    if (is !== shouldBe) failures.push(`${what} should be ${shouldBe}, but is ${is}.`)
  }

  // Animations stand still unless they're moved, so a slow machine can't miss one.
  await send("Animation.setPlaybackRate", { playbackRate: 0 })
  await send("Page.setDownloadBehavior", { behavior: "deny" })
  await lookAway()

  await call("startClimb", "cellar")
  for (const button of ["right", "middle", "left"]) {
    const mouse = type => send("Input.dispatchMouseEvent", { type, button, x: 150, y: 95, clickCount: 1 })
    await mouse("mousePressed")
    await call("settle")
    const blowing = await call("textOf", ".blowing")
    expect(`With the ${button} button down, the blowing`, blowing, button === "left" ? "→" : null)
    await mouse("mouseReleased")
  }

  for (const motion of ["no-preference", "reduce"]) {
    await setMedia({ "prefers-reduced-motion": motion })
    const isCalm = motion === "reduce"
    await call("startClimb", 7)
    await call("blow", null, 1560)
    expect(`With ${motion}, the jar's reading`, await call("textOf", ".jar"), "Low!4 s")
    const [rest, swollen] = ["matrix(1, 0, 0, 1, 0, 0)", "matrix(1.12, 0, 0, 1.12, 0, 0)"]
    expect(
      `With ${motion}, a low jar's throb`,
      await call("stylesAt", ".glass", "transform", [0, 500, 1000, 1500]),
      isCalm ? ["none", "none", "none", "none"] : [rest, swollen, rest, swollen],
    )

    while (await call("textOf", ".darkroom") === null) await call("playFrame", 5)
    const opacities = await call("stylesAt", ".darkroom", "opacity", [0, 700])
    expect(`With ${motion}, the last screen's opacity`, opacities, [isCalm ? "1" : "0", "1"])
    const filters = await call("stylesAt", ".print", "filter", [0, 1750, 3500])
    expect(
      `With ${motion}, the photograph's developing`,
      filters.map(filter => filter.split(" ")[0]),
      isCalm ? ["none", "none", "none"] : ["contrast(0)", "contrast(0.8)", "none"],
    )

    for (const canMakeFile of [false, true]) {
      await call("save", canMakeFile)
      expect(
        `After a save that ${canMakeFile ? "works" : "fails"}, the last screen`,
        [await call("textOf", "h1"), await call("textOf", ".darkroom [role=alert]")],
        ["The jar ran dry in Storm 7", canMakeFile ? null : apology],
      )
    }
  }

  return failures
})
