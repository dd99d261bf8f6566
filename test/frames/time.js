// Plays a storm and tower V side by side, and compares their frames near their tops. They take
// turns, so a slow or busy machine slows both alike.

// Each number is how many steps of five ticks to rest, or to blow left or right, for. The storm's
// are the pilot's, and the tower's are the start of its route.
const stormRoute = `
  43. 16R 52. 15R 33. 15L 80. 5L 21. 19L 94. 19L 61. 11L 18. 16L 63. 21R 37. 17L 61. 8L 13. 17L
  135. 13L 64. 5L 98. 11R 31. 13L 102. 11L 89. 17R 35. 16R 56. 15L 9. 13L 11. 17L 72. 17L 63.`
const towerRoute = `
  20. 16R 36. 16L 64. 4R 28. 12R 60. 4L 28. 16L 112. 20L 92. 16R 20. 12L 60. 8L 16R 96. 4L 12. 36R
  20L 28. 12L 6.`

const arrows = { L: "ArrowLeft", R: "ArrowRight" }

// A copy of the game mustn't pause when the other takes the focus.
addEventListener("blur", event => event.stopImmediatePropagation(), true)

function resize(frame, width, height) {
  Object.assign(frame.style, { position: "fixed", width: `${width}px`, height: `${height}px` })
}

// Follows the route in a small window, where drawing is quick.
async function climb(course, route) {
  const frame = document.body.appendChild(document.createElement("iframe"))
  resize(frame, 160, 100)
  frame.src = "/"
  while (!frame.contentDocument?.querySelector(".title")) await new Promise(done => setTimeout(done))
  const page = frame.contentWindow
  await page.startClimb(course)
  for (const [, steps, letter] of route.matchAll(/(\d+)(\S)/g)) await page.blow(arrows[letter], 5 * steps)
  return frame
}

// Reading a pixel makes the browser do the drawing that it has put off.
async function timeFrame({ contentWindow: page }) {
  const start = performance.now()
  await page.playFrame(1)
  for (const canvas of page.document.querySelectorAll("canvas")) {
    canvas.getContext("2d").getImageData(0, 0, 1, 1)
  }

  return performance.now() - start
}

const median = times => times.toSorted((a, b) => a - b)[times.length >> 1]

async function compare() {
  const storm = await climb(20270108, stormRoute)
  const tower = await climb("spire", towerRoute)
  const failures = []
  for (const [width, height] of [[390, 800], [844, 390]]) {
    const [stormTimes, towerTimes] = [[], []]
    for (const frame of [storm, tower]) resize(frame, width, height)
    for (let i = 0; i < 60; i++) {
      stormTimes.push(await timeFrame(storm))
      towerTimes.push(await timeFrame(tower))
    }

    const [inStorm, inTower] = [median(stormTimes), median(towerTimes)]
    if (inStorm > 1.5 * inTower) {
      failures.push(`At ${width} by ${height}, floor 15 takes ${inStorm} ms, and tower V ${inTower}.`)
    }
  }

  const floors = storm.contentWindow.textOf("#floors")
  if (floors !== "14 of 15") failures.push(`The storm should be on floor 15, but shows ${floors}.`)
  return failures
}
