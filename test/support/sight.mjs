// What the checks of layout share. They ask Chromium what's on top at a point, so they know nothing
// of the styles, or of what might be in the way.

// Walter has the tallest bubble that there is, every room has a guest, and all five cards show.
export const crowdedEvening = {
  gathering: "The Centenary",
  moves: [{ whisper: ["walter", "june"] }, { remark: "june" }, { glance: ["vivian", "walter"] }],
};

export async function resume(tab, game) {
  await tab.run(game => {
    localStorage.games = JSON.stringify({ games: [game] });
    sessionStorage.opened = JSON.stringify(game.gathering);
  }, game);
  await tab.reload();
}

// Runs in the page. It names each match that's out of view or covered, either where the page is
// now or wherever it's scrolled to, up or down.
export function unseen(selector, mayScroll = false) {
  // Words that are taller than the screen can only be read a line at a time.
  function boxesOf(element) {
    const box = element.getBoundingClientRect();
    if (!mayScroll || !element.matches("p") || box.height <= innerHeight) return [box];
    const words = new Range();
    words.selectNodeContents(element);
    return [...words.getClientRects()].filter(line => line.width > 8);
  }

  function isClear(element, piece) {
    const { left, top, right, bottom } = boxesOf(element)[piece];
    if (left < 0 || top < -0.5 || right > innerWidth || bottom > innerHeight + 0.5) return false;
    const [x, y] = [(left + right) / 2, (top + bottom) / 2], owner = element.closest("button") ?? element;
    return [[x, y], [x, top + 1], [x, bottom - 1], [left + 3, y], [right - 3, y]]
      .every(point => owner.contains(document.elementFromPoint(...point)));
  }

  function canBeSeen(element, piece) {
    if (!mayScroll) return isClear(element, piece);
    const top = boxesOf(element)[piece].top + scrollY;
    for (let above = 0; above <= innerHeight; above += 4) {
      scrollTo(0, Math.floor(top - above));
      if (isClear(element, piece)) return true;
    }

    return false;
  }

  const matches = [...document.querySelectorAll(selector)];
  if (matches.length === 0) throw new Error(`nothing matches ${selector}`);
  return matches
    .filter(element => !boxesOf(element).every((_, piece) => canBeSeen(element, piece)))
    .map(element => `can't see "${element.closest("button")?.ariaLabel ?? element.textContent.slice(0, 20)}"`);
}
