// Plays a storm and tower V side by side, and compares their frames near their tops. They take
// turns, so a slow or busy machine slows both alike.

// Each number is how many steps of five ticks to rest, or to blow left or right, for. The storm's
// are the pilot's, and the tower's are the start of its route.
const stormRoute = `
  43. 16R 52. 15R 33. 15L 80. 5L 21. 19L 94. 19L 61. 11L 18. 16L 63. 21R 37. 17L 61. 8L 13. 17L
  135. 13L 64. 5L 98. 11R 31. 13L 102. 11L 89. 17R 35. 16R 56. 15L 9. 13L 11. 17L 72. 17L 63.`
const towerRoute = `
  20. 16R 36. 16L 64. 4R 28. 12R 60. 4L 28. 16L 112. 20L 92. 16R 20. 12L 60. 8L 16R 96. 4L 12. 36R
  20L 28. 12L 6.`

const arrows = { L: "ArrowLeft", R: "ArrowRight" }

function settle() {
  const { port1, port2 } = new MessageChannel()
  return new Promise(done => { port1.onmessage = done; port2.postMessage(0) })
}

// Each copy of the game gets its frames from here, and doesn't pause when the other has the focus.
function takeOverFrames() {
  const waiting = new Map()
  let requests = 0, now = 0
  window.requestAnimationFrame = callback => (waiting.set(++requests, callback), requests)
  window.cancelAnimationFrame = id => waiting.delete(id)
  window.addEventListener("blur", event => event.stopImmediatePropagation(), true)
  window.playTicks = async ticks => {
    now += ticks * 1000 / 60
    const due = [...waiting.values()]
    waiting.clear()
    for (const callback of due) callback(now)
    await settle()
  }
}

function resize(frame, width, height) {
  Object.assign(frame.style, { position: "fixed", width: `${width}px`, height: `${height}px` })
}

// Follows the route in a small window, where drawing is quick.
async function climb(address, button, route) {
  const frame = document.body.appendChild(document.createElement("iframe"))
  resize(frame, 160, 100)
  frame.src = address
  while (!frame.contentDocument?.querySelector(button)) await new Promise(done => setTimeout(done))
  const page = frame.contentWindow
  await page.playTicks(0)
  page.document.querySelector(button).click()
  await settle()
  const send = (type, key) => page.document.querySelector("main")
    .dispatchEvent(new page.KeyboardEvent(type, { key, code: key, bubbles: true }))
  for (const [, steps, letter] of route.matchAll(/(\d+)(\S)/g)) {
    if (arrows[letter]) send("keydown", arrows[letter])
    for (let step = 0; step < steps; step++) await page.playTicks(5)
    if (arrows[letter]) send("keyup", arrows[letter])
  }

  return frame
}

// Reading a pixel makes the browser do the drawing that it has put off.
async function timeFrame({ contentWindow: page }) {
  const start = performance.now()
  await page.playTicks(1)
  for (const canvas of page.document.querySelectorAll("canvas")) {
    canvas.getContext("2d").getImageData(0, 0, 1, 1)
  }

  return performance.now() - start
}

const median = times => times.toSorted((a, b) => a - b)[times.length >> 1]

async function compare() {
  const storm = await climb("/?storm=20270108", "form button", stormRoute)
  const tower = await climb("/", "#tower-spire", towerRoute)
  const failures = []
  for (const [width, height] of [[390, 800], [844, 390]]) {
    const [stormTimes, towerTimes] = [[], []]
    for (const frame of [storm, tower]) resize(frame, width, height)
    for (let i = 0; i < 60; i++) {
      stormTimes.push(await timeFrame(storm))
      towerTimes.push(await timeFrame(tower))
    }

    const [inStorm, inTower] = [median(stormTimes), median(towerTimes)]
    if (inStorm > 1.5 * inTower) {
      failures.push(`At ${width} by ${height}, floor 15 takes ${inStorm} ms, and tower V ${inTower}.`)
    }
  }

  const floors = storm.contentDocument.querySelector("#floors")?.textContent
  if (floors !== "14 of 15") failures.push(`The storm should be on floor 15, but shows ${floors}.`)
  return failures
}

takeOverFrames()
if (window === top) {
  addEventListener("load", () => compare()
    .catch(error => [String(error)])
    .then(failures => location.assign(`/report?${encodeURIComponent(JSON.stringify(failures))}`)))
}
