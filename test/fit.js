// Lists all that can't be read whole or used, even by scrolling. It runs in the page.
function misfits() {
  const root = document.querySelector("dialog") ?? document.querySelector("main")
  const found = []

  // A person can only scroll a box that has a scrollbar for it, and shouldn't need to go sideways.
  function scrollTo(element, measure) {
    for (let box = element; box; box = box.parentElement) {
      if (!["auto", "scroll"].includes(getComputedStyle(box).overflowY)) continue
      const frame = box.getBoundingClientRect(), it = measure()
      box.scrollTop += (it.top + it.bottom - frame.top - frame.bottom) / 2
    }
  }

  function isInSight(owner, it) {
    const x = it.x + it.width / 2, y = it.y + it.height / 2
    const edges = [[it.left + 1, y], [it.right - 1, y], [x, it.top + 1], [x, it.bottom - 1]]
    return edges.every(point => owner.contains(document.elementFromPoint(...point)))
  }

  const lines = []
  const walker = document.createTreeWalker(root, NodeFilter.SHOW_TEXT)
  while (walker.nextNode()) {
    const text = walker.currentNode, parent = text.parentElement
    if (!text.data.trim() || parent.closest("h1, .sr-only")) continue
    const range = document.createRange()
    range.selectNodeContents(text)
    const owner = parent.closest("button, .score, .advice, dialog")
    for (let line = 0; line < range.getClientRects().length; line++) {
      const measure = () => range.getClientRects()[line]
      lines.push({ words: text.data, element: parent, owner, measure })
    }
  }

  const buttons = [...root.querySelectorAll("button")].map(it => ({
    words: it.ariaLabel ?? it.textContent,
    element: it,
    owner: it,
    measure: () => it.getBoundingClientRect(),
  }))

  // A tree's card may be taller than a low window, so it's enough that its words can be read.
  for (const part of [...lines, ...buttons.filter(it => !it.element.closest(".trees"))]) {
    scrollTo(part.element, part.measure)
    if (!isInSight(part.owner, part.measure())) found.push(`"${part.words}" is cut off`)
  }

  // The boxes of two lines that are set close may share a few pixels, where neither has any ink.
  const inked = [...lines, ...buttons.filter(it => it.element.closest(".berries"))]
    .map(part => ({ ...part, box: part.measure(), panel: part.element.closest("header, footer") }))
  inked.forEach((a, index) => {
    for (const b of inked.slice(0, index).filter(it => it.panel == a.panel)) {
      const across = Math.min(a.box.right, b.box.right) - Math.max(a.box.left, b.box.left)
      const down = Math.min(a.box.bottom, b.box.bottom) - Math.max(a.box.top, b.box.top)
      if (across > 1 && down > a.box.height / 4) found.push(`"${a.words}" is over "${b.words}"`)
    }
  })

  return found
}
