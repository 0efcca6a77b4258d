#!/usr/bin/env node
// An invitation, the album, a hint and Redo each take under a second, with the fullest save.
import { withTab } from "./support/chromium.mjs";
import { report } from "./support/report.mjs";

const longestMs = 1000;

const titles = ["Supper", "Dinner", "Banquet"]
  .flatMap(kind => Array.from({ length: 999 }, (_, at) => `${kind} ${at + 1}`));
const endings = ["unspoken", "scene", "blurted", "left_out", "cold_shoulder", "bombshell", "together"];
const results = titles.flatMap(gathering => endings.map(ending => ({ gathering, ending })));
const games = titles.map(gathering => ({ gathering, moves: ["wait", "wait", "wait"] }));

// These are the Banquets in which a hint has the most moves to try.
const largest = [484, 780, 810];

await withTab(async tab => {
  // The time runs until the frame that shows the result has been drawn.
  async function timed(what, step, selector, text) {
    const start = performance.now();
    await step();
    const isShown = await tab.run(async (selector, text) => {
      await new Promise(requestAnimationFrame);
      return [...document.querySelectorAll(selector)].some(it => it.textContent.includes(text));
    }, selector, text);

    const ms = performance.now() - start, faults = [];
    if (!isShown) faults.push(`"${text}" isn't shown`);
    if (ms >= longestMs) faults.push("it's too slow");
    report(`${ms.toFixed(0)} ms for ${what}`, faults);
  }

  const press = name => () => tab.click("button", name);
  await tab.open(1366, 650);
  await tab.run((results, games) => {
    localStorage.progress = JSON.stringify({ results });
    localStorage.games = JSON.stringify({ games });
  }, results, games);
  await timed("the page", tab.reload, ".intro", "Sunday Tea");

  for (const number of largest) {
    const title = `Banquet ${number}`;
    await timed("the album", press("Gatherings"), ".half-played", "Supper 1");
    await tab.fill(".lookup select", "banquet");
    await tab.fill(".lookup input", number);
    await timed(title, press("Open"), ".intro", title);
    await timed("a hint after three waits", press("Hint"), ".prompt", "murmurs");
    await tab.click("nav button", "Restart");
    await timed("a first hint", press("Hint"), ".prompt", "murmurs");
    await timed("Redo", press("Redo"), ".diary li", "mild for the time of year");
    await tab.click("nav button", "Undo");
    await tab.click(".move.is-wait");
  }
});
