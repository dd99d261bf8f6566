// Plays the game from inside its page, for every script. The page gets no frames but those that
// `playFrame` gives it, so a climb is the same however slow the machine is.
const waiting = new Map()
let requests = 0, now = 0
window.requestAnimationFrame = callback => (waiting.set(++requests, callback), requests)
window.cancelAnimationFrame = id => waiting.delete(id)

// Lets the page finish what it has begun. A timer would add milliseconds to every frame.
function settle() {
  const { port1, port2 } = new MessageChannel()
  return new Promise(done => { port1.onmessage = done; port2.postMessage(0) })
}

// The game plays at most six ticks in a frame.
async function playFrame(ticks) {
  now += ticks * 1000 / 60
  const due = [...waiting.values()]
  waiting.clear()
  for (const callback of due) callback(now)
  await settle()
}

async function sendKey(type, key, code = key) {
  document.activeElement.dispatchEvent(new KeyboardEvent(type, { key, code, bubbles: true }))
  await settle()
}

async function click(selector) {
  document.querySelector(selector).click()
  await settle()
}

function textOf(selector) {
  return document.querySelector(selector)?.textContent ?? null
}

// Starts a storm by its number, or a tower by its name, from the title, a climb or a last screen.
async function startClimb(course) {
  if (document.querySelector(".hud")) await click("[aria-label=Pause]")
  if (!document.querySelector(".title")) await click(":is(dialog .stack, .choices) > button:last-of-type")

  // A stage that has just appeared starts its clock with its first frame.
  await playFrame(0)
  if (typeof course === "string") return click(`#tower-${course}`)

  const field = document.querySelector("input")
  field.value = course
  field.dispatchEvent(new InputEvent("input", { bubbles: true }))
  await click("form button")
}

// Plays some ticks with a key held, or none, five to a frame.
async function blow(key, ticks) {
  if (key) await sendKey("keydown", key)
  for (let tick = 0; tick < ticks; tick += 5) await playFrame(5)
  if (key) await sendKey("keyup", key)
}
