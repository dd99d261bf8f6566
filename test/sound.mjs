#!/usr/bin/env node
// Stet's page tests can't hear. This opens the built site in Chromium, with sound/listen.js added to
// it, and reports what that heard.
import { runInChromium } from "./chromium/run.mjs"

await runInChromium("test/sound/listen.js", async ({ call, lookAway }) => {
  await lookAway()
  return call("listen")
})
