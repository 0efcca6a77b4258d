#!/usr/bin/env node
// With a larger default font, the cards stay on their sheet, and nothing scrolls sideways.
import { withTab } from "./support/chromium.mjs";
import { report, resume, unseen } from "./support/sight.mjs";

// Runs in the page.
function cardsOffTheSheet() {
  const sheet = document.querySelector(".controls").getBoundingClientRect();
  const cards = [...document.querySelectorAll(".move")];
  if (cards.length !== 5) throw new Error("there should be five cards");
  return cards.filter(card => {
    const { left, top, right, bottom } = card.getBoundingClientRect();
    return left < sheet.left || top < sheet.top || right > sheet.right || bottom > sheet.bottom;
  }).map(card => `${card.querySelector("b").textContent} is off the sheet`);
}

// Runs in the page.
function tooWide() {
  return [...document.querySelectorAll("html, dialog")]
    .filter(it => it.scrollWidth > it.clientWidth)
    .map(it => `the ${it.ariaLabel ?? "page"} is ${it.scrollWidth - it.clientWidth} pixels too wide`);
}

const game = {
  gathering: "The Centenary",
  moves: [{ whisper: ["walter", "june"] }, { remark: "june" }, { glance: ["gran", "june"] }],
};

await withTab(async tab => {
  for (const [width, height, font] of [[1280, 720, 20], [1366, 650, 24], [390, 664, 24]]) {
    await tab.open(width, height, font);
    await resume(tab, game);
    await tab.click("[role=tab]", "June");
    const faults = [...await tab.run(cardsOffTheSheet), ...await tab.run(tooWide)];
    faults.push(...await tab.run(unseen, ".move, .nerve b", true));
    report(`${width} by ${height}, with a font of ${font}`, faults);
  }
});
