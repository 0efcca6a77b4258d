#!/usr/bin/env node
// At any default font size from 16 to 24, the cards stay on their sheet, with their words whole and
// grown with the font, and nothing scrolls sideways.
import { withTab } from "./support/chromium.mjs";
import { report } from "./support/report.mjs";
import { resume, unseen } from "./support/sight.mjs";

// Runs in the page.
function cardsOffTheSheet() {
  const sheet = document.querySelector(".controls").getBoundingClientRect();
  const cards = [...document.querySelectorAll(".move")];
  if (cards.length !== 5) throw new Error("there should be five cards");
  return cards.filter(card => {
    const { left, top, right, bottom } = card.getBoundingClientRect();
    return left < sheet.left || top < sheet.top || right > sheet.right || bottom > sheet.bottom;
  }).map(card => `${card.querySelector("b").textContent} is off the sheet`);
}

// Runs in the page. It measures each word that the cards show.
function wordsOnCards() {
  const found = [];
  for (const card of document.querySelectorAll(".move")) {
    const edges = card.getBoundingClientRect(), texts = document.createTreeWalker(card, NodeFilter.SHOW_TEXT);
    for (let text; text = texts.nextNode();) {
      for (const { 0: word, index } of text.data.matchAll(/\S+/g)) {
        const range = new Range();
        range.setStart(text, index);
        range.setEnd(text, index + word.length);
        const [box, ...rest] = range.getClientRects();
        if (!box) continue;
        const isWhole = rest.length === 0 && edges.left <= box.left && box.right <= edges.right;
        found.push({ word, isWhole, size: parseFloat(getComputedStyle(text.parentElement).fontSize) });
      }
    }
  }

  return found;
}

// Runs in the page.
function tooWide() {
  return [...document.querySelectorAll("html, dialog")]
    .filter(it => it.scrollWidth > it.clientWidth)
    .map(it => `the ${it.ariaLabel ?? "page"} is ${it.scrollWidth - it.clientWidth} pixels too wide`);
}

const game = {
  gathering: "The Centenary",
  moves: [{ whisper: ["walter", "june"] }, { remark: "june" }, { glance: ["gran", "june"] }],
};

// These have a long title after Next, and a long row of faces that a guest is waiting for.
const widestGames = [
  { gathering: "Thin Walls", moves: ["wait"] },
  { gathering: "Banquet 2", moves: [{ whisper: ["felix", "gran"] }, { remark: "gran" }, "wait", "wait", "wait"] },
];

const screens = [
  [320, 568], [342, 162], [375, 553], [390, 664], [455, 217], [620, 900], [664, 390], [768, 1024],
  [844, 390], [1060, 700], [1200, 700], [1280, 720], [1366, 650], [1920, 1080],
];

await withTab(async tab => {
  for (const [width, height] of screens) {
    let usual;
    for (const font of [16, 18, 20, 22, 24]) {
      await tab.open(width, height, font);
      await resume(tab, game);
      await tab.click("[role=tab]", "June");
      const faults = [...await tab.run(cardsOffTheSheet), ...await tab.run(tooWide)];
      faults.push(...await tab.run(unseen, ".move, .nerve b", true));

      const words = await tab.run(wordsOnCards);
      usual ??= words;
      for (const [at, { word, size }] of usual.entries()) {
        if (!words[at]?.isWhole) faults.push(`"${word}" isn't whole`);
        else if (Math.abs(words[at].size - size * font / 16) > 0.1) faults.push(`"${word}" hasn't grown`);
      }

      for (const tool of ["Gatherings", "Rules"]) {
        await tab.click("nav button", tool);
        faults.push(...await tab.run(tooWide));
        await tab.click("dialog button", "Close");
      }

      report(`${width} by ${height}, with a font of ${font}`, faults);
    }
  }

  await tab.open(280, 653, 24);
  for (const { gathering, moves } of widestGames) {
    await resume(tab, { gathering, moves });
    const faults = [];
    for (const guest of await tab.run(() => [...document.querySelectorAll(".name")].map(it => it.textContent))) {
      await tab.click("[role=tab]", guest);
      faults.push(...await tab.run(tooWide));
    }

    while (await tab.run(() => !document.querySelector(".finale"))) await tab.click(".is-wait");
    faults.push(...await tab.run(tooWide));
    report(`${gathering} on the narrowest screen`, faults);
  }
});
