// Reads a screenshot of the page as a person would, by its pixels and not by its styles.
window.look = async png => {
  const bytes = Uint8Array.from(atob(png), letter => letter.charCodeAt(0))
  const picture = await createImageBitmap(new Blob([bytes]))
  const pen = new OffscreenCanvas(picture.width, picture.height).getContext("2d")
  pen.drawImage(picture, 0, 0)
  const { data } = pen.getImageData(0, 0, picture.width, picture.height)

  // Luminance and contrast are as WCAG defines them.
  const linear = byte => (byte <= 10 ? byte / 3294.6 : ((byte / 255 + 0.055) / 1.055) ** 2.4)
  const light = (x, y) => {
    if (y >= picture.height) throw new Error("the page is taller than the window")
    const at = 4 * (Math.floor(y) * picture.width + Math.floor(x))
    return 0.2126 * linear(data[at]) + 0.7152 * linear(data[at + 1]) + 0.0722 * linear(data[at + 2])
  }
  const contrast = (a, b) => (Math.max(a, b) + 0.05) / (Math.min(a, b) + 0.05)
  const steps = (from, to) => Array.from({ length: Math.ceil(to - from) }, (_, i) => from + i)
  const points = box => steps(box.top, box.bottom).flatMap(y => steps(box.left, box.right).map(x => [x, y]))
  const shown = selector => [...document.querySelectorAll(selector)].filter(it => it.checkVisibility())

  const tug = element => {
    const box = element.getBoundingClientRect()
    const [middle, level] = [box.left + box.width / 2, box.top + box.height / 2]
    const isInk = ([x, y]) => contrast(light(x, y), light(middle, box.top - 2)) >= 3
    const ink = points(box).filter(isInk)
    if (ink.length === 0) return "nothing"
    const span = axis => Math.max(...ink.map(it => it[axis])) - Math.min(...ink.map(it => it[axis])) + 1
    return (isInk([middle, level]) ? "" : "hollow-") + (span(0) > 1.8 * span(1) ? "long" : "short")
  }

  const unreadable = element => {
    const walker = document.createTreeWalker(element, NodeFilter.SHOW_TEXT)
    const found = []
    while (walker.nextNode()) {
      const range = document.createRange()
      range.selectNodeContents(walker.currentNode)
      const lights = [...range.getClientRects()].flatMap(points).map(([x, y]) => light(x, y)).sort((a, b) => a - b)
      const words = walker.currentNode.data.trim()
      const parent = walker.currentNode.parentElement

      // A button that's out of use is meant to be faint, unless it's there to be read.
      const isForReading = parent.checkVisibility() && !parent.closest(".sr-only, :disabled:not(.plain)")
      if (isForReading && /\w/.test(words) && contrast(lights[0], lights.at(-1)) < 4.5) found.push(words)
    }
    return found
  }

  // This compares their bottom edges, which have no words.
  const differ = (one, other) => {
    const edge = element => {
      const box = element.getBoundingClientRect()
      return steps(Math.round(box.bottom) - 4, Math.round(box.bottom) + 2).map(y => light(box.left + box.width / 2, y))
    }
    const theirs = edge(other)
    return edge(one).filter((mine, i) => contrast(mine, theirs[i]) >= 3).length >= 2
  }

  const marked = "[aria-pressed=true], [aria-current], .next, .lit, tr:has(.current)"
  const standsOut = element =>
    [...element.parentElement.children].every(other => other.matches(marked) || differ(element, other))

  const meant = ({ classList }) =>
    (classList.contains("differs") ? "hollow-" : "") + (classList.contains("long") ? "long" : "short")

  // A shape with no words is only its paint, which forced colors may have taken away.
  const isBlank = element => {
    const box = element.getBoundingClientRect()
    const around = light(box.left + box.width / 2, box.top - 2)
    return box.width > 0 && points(box).every(([x, y]) => contrast(light(x, y), around) < 3)
  }

  const nameOf = element => element.classList[0] ?? element.localName

  window.seen = {
    tugs: selector => shown(`:is(${selector}) .tug`).map(tug).join(" "),
    unreadable: selector => shown(selector).flatMap(unreadable),
    standOut: selector => shown(selector).map(standsOut),

    // All that's wrong anywhere in an element.
    faults: within => [...new Set([
      ...shown(`${within} .tug`).filter(it => tug(it) !== meant(it)).map(it => `${meant(it)} looks like ${tug(it)}`),
      ...shown(`${within} span:empty`).filter(isBlank).map(it => `blank in ${nameOf(it.parentElement)}`),
      ...shown(`${within} :is(${marked})`).filter(it => !standsOut(it)).map(it => `no choice shows in ${nameOf(it.parentElement)}`),
      ...shown(within).flatMap(unreadable).map(words => `can't read ${words}`),
    ])],
  }
}
