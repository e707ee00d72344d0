// Helpers that the scripts use inside the page, where each is a global. chromium.mjs sends this
// function there after every load, so it can't refer to anything outside itself.
export function installHelpers() {
  const find = selector => document.querySelector(selector)
  const all = selector => [...document.querySelectorAll(selector)]
  const frame = () => new Promise(requestAnimationFrame)

  // Waits for at least a frame, and then until there's such an element, which it returns.
  async function see(selector, patience = 20_000) {
    const began = Date.now()
    do {
      await frame()
      if (Date.now() - began > patience) throw Error(`there's no ${selector}`)
    } while (!find(selector))
    return find(selector)
  }

  async function click(...selectors) {
    for (const selector of selectors) (await see(selector)).click()
  }

  async function openPiece(title) {
    all("[role=tab]").find(tab => tab.textContent === title).click()
  }

  // The page empties the hash once it has opened the link.
  async function openLink(code) {
    location.hash = code
    while (location.hash) await frame()
  }

  Object.assign(window, { find, all, frame, see, click, openPiece, openLink })
}
