// Plays a storm and tower V side by side, and compares their frames near their tops. They take
// turns, so a slow or busy machine slows both alike.

const arrows = { L: "ArrowLeft", R: "ArrowRight" }

// A copy of the game mustn't pause when the other takes the focus.
addEventListener("blur", event => event.stopImmediatePropagation(), true)

function resize(frame, width, height) {
  Object.assign(frame.style, { position: "fixed", width: `${width}px`, height: `${height}px` })
}

// Follows a route in a small window, where drawing is quick.
async function climb({ course, ticks, letters, letterTicks }) {
  const frame = document.body.appendChild(document.createElement("iframe"))
  resize(frame, 160, 100)
  frame.src = "/"
  while (!frame.contentDocument?.querySelector(".title")) await new Promise(done => setTimeout(done))
  const page = frame.contentWindow
  await page.startClimb(course)
  for (let tick = 0; tick < ticks; tick += 5) {
    await page.blow(arrows[letters[Math.floor(tick / letterTicks)]], 5)
  }

  return frame
}

// Reading a pixel makes the browser do the drawing that it has put off.
async function timeFrame({ contentWindow: page }) {
  const start = performance.now()
  await page.playFrame(1)
  for (const canvas of page.document.querySelectorAll("canvas")) {
    canvas.getContext("2d").getImageData(0, 0, 1, 1)
  }

  return performance.now() - start
}

const median = times => times.toSorted((a, b) => a - b)[times.length >> 1]

async function compare(stormRoute, towerRoute) {
  const storm = await climb(stormRoute)
  const tower = await climb(towerRoute)
  const failures = []
  for (const [width, height] of [[390, 800], [844, 390]]) {
    const [stormTimes, towerTimes] = [[], []]
    for (const frame of [storm, tower]) resize(frame, width, height)
    for (let i = 0; i < 60; i++) {
      stormTimes.push(await timeFrame(storm))
      towerTimes.push(await timeFrame(tower))
    }

    const [inStorm, inTower] = [median(stormTimes), median(towerTimes)]
    if (inStorm > 1.5 * inTower) {
      failures.push(`At ${width} by ${height}, floor 15 takes ${inStorm} ms, and tower V ${inTower}.`)
    }
  }

  const floors = storm.contentWindow.textOf("#floors")
  if (floors !== "14 of 15") failures.push(`The storm should be on floor 15, but shows ${floors}.`)
  const snaps = tower.contentWindow.textOf(".tally div:last-child dd")
  if (snaps !== "0") failures.push(`Tower V should be on its route, but has ${snaps} snaps.`)
  return failures
}
