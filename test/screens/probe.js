// Reads the page's animations, and saves its picture.

// A property of an element's style, at each of these times in its animations.
function stylesAt(selector, property, times) {
  const element = document.querySelector(selector)
  const animations = element.getAnimations()
  return times.map(time => {
    for (const animation of animations) animation.currentTime = time
    return getComputedStyle(element)[property]
  })
}

// Presses "Save picture", and waits until that's over.
async function save(canMakeFile) {
  const canvases = HTMLCanvasElement.prototype, { toBlob } = canvases
  if (!canMakeFile) canvases.toBlob = done => setTimeout(done, 0, null)
  await click(".choices [aria-busy]")
  while (document.querySelector(".choices [aria-busy=true]")) await settle()
  canvases.toBlob = toBlob
}
