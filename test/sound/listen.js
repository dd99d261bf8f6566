// Plays the game in the page, and listens to it. Its sound is rendered offline, in step with frames
// that this gives out, so the samples are the same however slow the machine is.
const frameSeconds = 0.05
const sampleRate = 23040 // A frame is then a whole number of Web Audio's blocks.
const audio = new OfflineAudioContext(1, 240 * sampleRate, sampleRate)
window.AudioContext = function () { return audio }

const waiting = new Map()
let frames = 0, requests = 0, rendering
window.requestAnimationFrame = callback => (waiting.set(++requests, callback), requests)
window.cancelAnimationFrame = id => waiting.delete(id)

const settle = () => new Promise(done => setTimeout(done))

async function playFrame() {
  const reached = audio.suspend(++frames * frameSeconds)
  if (rendering) audio.resume()
  else rendering = audio.startRendering()
  await reached
  const due = [...waiting.values()]
  waiting.clear()
  for (const callback of due) callback(1000 * frames * frameSeconds)
  await settle()
}

async function play(seconds) {
  for (let i = 0; i < Math.round(seconds / frameSeconds); i++) await playFrame()
}

async function sendKey(type, key, code = key) {
  document.activeElement.dispatchEvent(new KeyboardEvent(type, { key, code, bubbles: true }))
  await settle()
}

async function press(...letters) {
  for (const letter of letters) await sendKey("keydown", letter, `Key${letter.toUpperCase()}`)
}

async function click(selector) {
  document.querySelector(selector).click()
  await play(0.3)
}

// Starts over, and stops in the frame of the first catch.
async function catchFirefly() {
  await press("r")
  await play(3.2)
  await sendKey("keydown", "ArrowRight")
  while (document.querySelector(".tally dd").textContent === "0 kV") await playFrame()
  await sendKey("keyup", "ArrowRight")
}

// Starts over, and stops in the frame that passes the first floor.
async function passCleanFloor() {
  await press("r")
  while (document.querySelector(".tally dd").textContent !== "20 kV") await playFrame()
}

// Starts over, snaps at tick 279, and stops just after the first floor is passed, at tick 817.
async function passSpoiledFloor() {
  await press("r")
  await sendKey("keydown", "ArrowRight")
  await play(4.7)
  await sendKey("keyup", "ArrowRight")
  await play(8.95)
}

// A climb is saved in the tick that it reaches the top.
async function reachTop() {
  await press("r")
  while (!localStorage.getItem("climbing-spark")) await playFrame()
}

// Starts storm 7 from a climb's pause menu, or from its own last screen, and stops as it's lost.
async function loseStorm() {
  if (document.querySelector(".hud")) {
    await press("p")
    await click("dialog .stack > button:last-of-type")
    const field = document.querySelector("input")
    field.value = "7"
    field.dispatchEvent(new InputEvent("input", { bubbles: true }))
  }

  await click("form button, .choices .primary")
  while (document.querySelector(".jar strong").textContent !== "0 s") await playFrame()
}

// The last screen comes 100 ticks after the end.
async function playIntoLastScreen() {
  await play(3)
  if (!document.querySelector(".darkroom")) throw new Error("the last screen hasn't come")
}

const muteHere = () => press("m")

async function muteInAnotherTab() {
  const key = "climbing-spark-muted"
  localStorage.setItem(key, "true")
  dispatchEvent(new StorageEvent("storage", { key, newValue: "true", storageArea: localStorage }))
  await settle()
}

// The samples can only be read at the end, so these note which of them to look at.
const expectations = []
const silent = peak => peak < 0.00001
const audible = peak => peak > 0.005

async function expect(level, when, steps = () => play(0.3)) {
  const from = audio.currentTime
  await steps()
  expectations.push({ level, when, from, to: audio.currentTime })
}

// A pause stops the hum, which leaves just the notes to be heard.
async function expectPaused(level, when, steps) {
  await press("p")
  await play(0.2)
  await expect(level, when, steps)
  await press("p")
}

async function playCases() {
  await expect(audible, "while the arc hums")
  await expectPaused(silent, "during a pause")
  await expect(audible, "after a pause")

  await press("m")
  await play(0.3)
  await expect(silent, "for a catch while it's muted", () => catchFirefly().then(() => play(0.3)))
  await press("m")
  await expect(audible, "once it's unmuted")

  for (const level of [silent, audible]) {
    await expectPaused(silent, "as the menu's Mute is pressed", () => click("dialog [aria-label=Mute]"))
    await expect(level, "after the menu's Mute was pressed")
  }

  await catchFirefly()
  await expectPaused(audible, "while a catch's note rings")

  await passCleanFloor()
  await expectPaused(audible, "while a clean floor's chime rings")
  await expectPaused(silent, "once that short chime is over")
  await passSpoiledFloor()
  await expectPaused(silent, "after a spoiled floor")

  for (const mute of [muteHere, muteInAnotherTab]) {
    await catchFirefly()
    await mute()
    await play(0.1)
    await expect(silent, `a tenth of a second after ${mute.name}`, () => play(0.1))
    await press("m")
    await expectPaused(silent, `when ${mute.name} is undone`)
  }

  // The fanfare's later notes haven't begun when it's muted.
  for (const ring of [catchFirefly, passCleanFloor, reachTop]) {
    await ring()
    await press("m", "m")
    await expectPaused(silent, `after ${ring.name}, if it's muted and at once unmuted`)
  }

  await catchFirefly()
  await expectPaused(audible, "for a new note, after those that were cut off")

  await loseStorm()
  await play(0.2)
  for (const from of [0.2, 0.3, 0.4]) {
    await expect(audible, `${from} seconds after a storm is lost`, () => play(0.1))
  }

  await play(1)
  await expect(silent, "from 1.5 seconds after a storm is lost", playIntoLastScreen)
  await press("m")
  await expect(silent, "for a storm that's lost while it's muted", () => loseStorm().then(playIntoLastScreen))
}

async function listen() {
  while (!document.querySelector("#tower-cellar")) await settle()
  await click("#tower-cellar")
  await playCases()
  audio.resume()
  const samples = (await rendering).getChannelData(0)
  return expectations.flatMap(({ level, when, from, to }) => {
    const stretch = samples.subarray(from * sampleRate, to * sampleRate)
    const peak = stretch.reduce((most, sample) => Math.max(most, Math.abs(sample)), 0)
    return level(peak) ? [] : [`The game should be ${level.name} ${when}, but its peak is ${peak}.`]
  })
}

listen()
  .catch(error => [String(error)])
  .then(failures => location.assign(`/report?${encodeURIComponent(JSON.stringify(failures))}`))
