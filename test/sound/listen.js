// Plays the game in the page, and listens to it. Its sound is rendered offline, in step with its
// frames, so the samples are the same however slow the machine is.
const frameTicks = 3
const frameSeconds = frameTicks / 60
const sampleRate = 23040 // A frame is then a whole number of Web Audio's blocks.
const audio = new OfflineAudioContext(1, 240 * sampleRate, sampleRate)
window.AudioContext = function () { return audio }

let frames = 0, rendering

// Renders a frame's worth of sound, and then plays that frame.
async function hearFrame() {
  const reached = audio.suspend(++frames * frameSeconds)
  if (rendering) audio.resume()
  else rendering = audio.startRendering()
  await reached
  await playFrame(frameTicks)
}

async function play(seconds) {
  for (let i = 0; i < Math.round(seconds / frameSeconds); i++) await hearFrame()
}

async function press(...letters) {
  for (const letter of letters) await sendKey("keydown", letter, `Key${letter.toUpperCase()}`)
}

async function muteInMenu() {
  await click("dialog [aria-label=Mute]")
  await play(0.3)
}

// Starts over, and stops in the frame of the first catch.
async function catchFirefly() {
  await press("r")
  await play(3.2)
  await sendKey("keydown", "ArrowRight")
  while (textOf(".tally dd") === "0 kV") await hearFrame()
  await sendKey("keyup", "ArrowRight")
}

// Starts over, and stops in the frame that passes the first floor.
async function passCleanFloor() {
  await press("r")
  while (textOf(".tally dd") !== "20 kV") await hearFrame()
}

// Starts over, snaps at tick 279, and stops just after the first floor is passed, at tick 817.
async function passSpoiledFloor() {
  await press("r")
  await sendKey("keydown", "ArrowRight")
  await play(4.7)
  await sendKey("keyup", "ArrowRight")
  await play(8.95)
}

// A climb is saved in the tick that it reaches the top.
async function reachTop() {
  await press("r")
  while (!localStorage.getItem("climbing-spark")) await hearFrame()
}

// Starts storm 7, and stops in the frame that loses it.
async function loseStorm() {
  await startClimb(7)
  while (textOf(".jar strong") !== "0 s") await hearFrame()
}

// The last screen comes 100 ticks after the end.
async function playIntoLastScreen() {
  await play(3)
  if (!document.querySelector(".darkroom")) throw new Error("the last screen hasn't come")
}

const muteHere = () => press("m")

async function muteInAnotherTab() {
  const key = "climbing-spark-muted"
  localStorage.setItem(key, "true")
  dispatchEvent(new StorageEvent("storage", { key, newValue: "true", storageArea: localStorage }))
  await settle()
}

// The samples can only be read at the end, so these note which of them to look at.
const expectations = []
const silent = peak => peak < 0.00001
const audible = peak => peak > 0.005

async function expect(level, when, steps = () => play(0.3)) {
  const from = audio.currentTime
  await steps()
  expectations.push({ level, when, from, to: audio.currentTime })
}

// A pause stops the hum, which leaves just the notes to be heard.
async function expectPaused(level, when, steps) {
  await press("p")
  await play(0.2)
  await expect(level, when, steps)
  await press("p")
}

async function playCases() {
  await expect(audible, "while the arc hums")
  await expectPaused(silent, "during a pause")
  await expect(audible, "after a pause")

  await press("m")
  await play(0.3)
  await expect(silent, "for a catch while it's muted", () => catchFirefly().then(() => play(0.3)))
  await press("m")
  await expect(audible, "once it's unmuted")

  for (const level of [silent, audible]) {
    await expectPaused(silent, "as the menu's Mute is pressed", muteInMenu)
    await expect(level, "after the menu's Mute was pressed")
  }

  await catchFirefly()
  await expectPaused(audible, "while a catch's note rings")

  await passCleanFloor()
  await expectPaused(audible, "while a clean floor's chime rings")
  await expectPaused(silent, "once that short chime is over")
  await passSpoiledFloor()
  await expectPaused(silent, "after a spoiled floor")

  for (const mute of [muteHere, muteInAnotherTab]) {
    await catchFirefly()
    await mute()
    await play(0.1)
    await expect(silent, `a tenth of a second after ${mute.name}`, () => play(0.1))
    await press("m")
    await expectPaused(silent, `when ${mute.name} is undone`)
  }

  // The fanfare's later notes haven't begun when it's muted.
  for (const ring of [catchFirefly, passCleanFloor, reachTop]) {
    await ring()
    await press("m", "m")
    await expectPaused(silent, `after ${ring.name}, if it's muted and at once unmuted`)
  }

  await catchFirefly()
  await expectPaused(audible, "for a new note, after those that were cut off")

  await loseStorm()
  await play(0.2)
  for (const from of [0.2, 0.3, 0.4]) {
    await expect(audible, `${from} seconds after a storm is lost`, () => play(0.1))
  }

  await play(1)
  await expect(silent, "from 1.5 seconds after a storm is lost", playIntoLastScreen)
  await press("m")
  await expect(silent, "for a storm that's lost while it's muted", () => loseStorm().then(playIntoLastScreen))
}

async function listen() {
  await startClimb("cellar")
  await play(0.3)
  await playCases()
  audio.resume()
  const samples = (await rendering).getChannelData(0)
  return expectations.flatMap(({ level, when, from, to }) => {
    const stretch = samples.subarray(from * sampleRate, to * sampleRate)
    const peak = stretch.reduce((most, sample) => Math.max(most, Math.abs(sample)), 0)
    return level(peak) ? [] : [`The game should be ${level.name} ${when}, but its peak is ${peak}.`]
  })
}
