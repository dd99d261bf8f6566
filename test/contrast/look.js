// Reads a gauge in the page as an eye would.

// The page's tests check these figures.
function sharesShown() {
  const length = document.querySelector("[role=meter]").ariaValueNow / 100
  const level = document.querySelector(".level")
  return level ? { length, jar: parseFloat(level.style.height) / 100 } : { length }
}

// Gives the relative luminance of any pixel of a PNG.
async function luminances(base64) {
  const picture = await createImageBitmap(new Blob([Uint8Array.from(atob(base64), c => c.charCodeAt())]))
  const pen = new OffscreenCanvas(picture.width, picture.height).getContext("2d")
  pen.drawImage(picture, 0, 0)
  return (x, y) => {
    const [r, g, b] = [...pen.getImageData(x, y, 1, 1).data].map(level => (level / 255) ** 2.2)
    return 0.2126 * r + 0.7152 * g + 0.0722 * b
  }
}

// What's wrong with the look of the "length" gauge or the "jar", if it's filled by this share.
async function faultsOf(gauge, share, picture) {
  const luminanceAt = await luminances(picture)
  const element = document.querySelector(gauge === "jar" ? ".glass" : "[role=meter]")
  const box = element.getBoundingClientRect()
  const [left, top, right, bottom] = [box.left, box.top, box.right, box.bottom].map(Math.round)
  const [middleX, middleY] = [(left + right) >> 1, (top + bottom) >> 1]

  // Ink has three times the contrast with the panel that's just beside the gauge.
  const panel = luminanceAt(left - 3, middleY) + 0.05
  const isInk = ([x, y]) => {
    const here = luminanceAt(x, y) + 0.05
    return Math.max(here / panel, panel / here) >= 3
  }

  const faults = []
  const edges = [[left, middleY], [right - 1, middleY], [middleX, top], [middleX, bottom - 1]]
  if (!edges.every(isInk)) faults.push("doesn't show its whole extent")

  // These go inside its border, from the end where it starts to fill.
  const rim = element.clientLeft
  const inside = gauge === "jar"
    ? Array.from({ length: bottom - top - 2 * rim }, (_, i) => [middleX, bottom - rim - 1 - i])
    : Array.from({ length: right - left - 2 * rim }, (_, i) => [left + rim + i, middleY])
  const level = share * inside.length

  // A low jar has a warning sign in it, above its level.
  const signBottom = element.querySelector("svg")?.getBoundingClientRect().bottom ?? 0
  const isWrong = (place, i) =>
    place[1] > signBottom && Math.abs(i + 0.5 - level) > 1.5 && isInk(place) !== (i < level)
  if (inside.some(isWrong)) {
    faults.push(`should look ${share} full, but is ${inside.map(place => +isInk(place)).join("")}`)
  }

  return faults
}
