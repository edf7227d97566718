// Runs in every page, before its own scripts, so that code which a script runs there can use
// `tools`.
export function installTools() {
  // The studio replaces the page's timers with ones that only a test moves.
  const realTimeout = setTimeout.bind(window)

  window.tools = {
    // While a dialog is open, only its buttons can be pressed.
    button(label) {
      const buttons = [...(document.querySelector("dialog") ?? document).querySelectorAll("button")]
      const found = buttons.find(button => (button.ariaLabel ?? button.textContent) === label)
      if (!found) throw new Error(`there's no button called ${label}`)
      return found
    },

    // A fragment is drawn in SVG, so it has no click() of its own.
    clickFragment(ring, number) {
      const fragment = document.querySelector(`[aria-label="${ring} fragment ${number}"]`)
      fragment.dispatchEvent(new MouseEvent("click", { bubbles: true }))
    },

    // Waits until the next frame has been drawn.
    nextFrame: () => new Promise(resolve => requestAnimationFrame(() => realTimeout(resolve))),
  }
}

// Stores each value under its name, unless the page has saved its own on an earlier visit.
export function storeSaved(saved) {
  for (const [name, value] of Object.entries(saved)) {
    localStorage[`third-melody.${name}`] ??= JSON.stringify(value)
  }
}

export function refuseToCopy() {
  navigator.clipboard.writeText = () => Promise.reject(new Error("not allowed"))
  document.execCommand = () => false
}
