#!/usr/bin/env node
// A page test's clock is simulated. This times the built page's real frames, by frames/time.js.
import { runInChromium } from "./chromium/run.mjs"

await runInChromium("test/frames/time.js", ({ call }) => call("compare"))
