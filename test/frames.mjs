#!/usr/bin/env node
// A page test's clock is simulated. This times the built page's real frames, by frames/time.js.
import { execFileSync } from "node:child_process"
import { runInChromium } from "./chromium/run.mjs"

// The routes are asked of the game's own code, so there's no copy to keep up to date.
function askRoute(file, letters, letterTicks) {
  const output = execFileSync("stet", ["eval", `site/src/rules/${file}`, "--json", letters, letterTicks])
  const values = JSON.parse(output).lines.map(line => JSON.parse(line.cases[0].results[0]))
  return { letters: values[0], letterTicks: values[1] }
}

// Each is followed to a tick that's on its top floor.
const storm = { course: 20270108, ticks: 8340, ...askRoute("pilot.tests", "flight_letters(20270108)", "step_ticks") }
const tower = { course: "spire", ticks: 4370, ...askRoute("routes.stet", "route(:spire)", "beat_ticks") }

await runInChromium("test/frames/time.js", ({ call }) => call("compare", storm, tower))
