// Runs in the page, and returns how many amounts it shows and what's wrong with any of them.
() => {
  const money = /[-−+]?(US)?\$\d+(,\d{3})*(\.\d\d)?/g
  const slack = 1
  const root = document.querySelector("dialog[open]") ?? document.querySelector("main")

  const boxesOf = (node, from, to) => {
    const range = new Range()
    range.setStart(node, from)
    range.setEnd(node, to)
    return [...range.getClientRects()].filter(box => box.width > 0)
  }

  // A line's box is taller than its letters, so two lines may share a few pixels.
  const overlap = (a, b) =>
    Math.min(a.right, b.right) - Math.max(a.left, b.left) > slack &&
    Math.min(a.bottom, b.bottom) - Math.max(a.top, b.top) > 4

  // All that it's in has to be wide enough, even a table that could be scrolled. But one with a
  // column for each owner or voyage can be of any width, once the window is too wide for cards.
  const spills = (box, element) => {
    for (; element; element = element.parentElement) {
      const style = getComputedStyle(element)
      if (["inline", "contents"].includes(style.display)) continue
      if (style.display === "table" && element.closest(".pin-first")) return false
      const room = element.getBoundingClientRect()
      const [left, right] = [room.left + parseFloat(style.paddingLeft), room.right - parseFloat(style.paddingRight)]
      if (box.left < left - slack || box.right > right + slack) return true
      if (style.position === "absolute") return box.left < 0 || box.right > innerWidth
    }
    return false
  }

  const texts = []
  const walker = document.createTreeWalker(root, NodeFilter.SHOW_TEXT)
  while (walker.nextNode()) {
    const node = walker.currentNode, parent = node.parentElement
    if (node.data.trim() === "" || parent.closest(".sr-only, option")) continue

    // A long name may be cut short.
    const isCut = getComputedStyle(parent).overflowX === "hidden" && parent.scrollWidth > parent.clientWidth
    const boxes = isCut ? [parent.getBoundingClientRect()] : boxesOf(node, 0, node.length)
    if (boxes.length > 0) texts.push({ node, boxes })
  }

  const faults = []
  let count = 0
  for (const { node } of texts) {
    for (const { 0: amount, index } of node.data.matchAll(money)) {
      count += 1
      const [box, ...more] = boxesOf(node, index, index + amount.length)
      const other = texts.find(text => text.node !== node && text.boxes.some(one => overlap(one, box)))
      if (more.some(one => Math.abs(one.top - box.top) > 4)) faults.push(`${amount} is broken`)
      else if (spills(box, node.parentElement)) faults.push(`${amount} doesn't fit`)
      else if (other) faults.push(`${amount} overlaps “${other.node.data}”`)
    }
  }

  const page = document.documentElement
  if (page.scrollWidth > page.clientWidth) faults.push("the page scrolls sideways")
  return [count, faults]
}
