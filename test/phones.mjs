#!/usr/bin/env node
// On a phone from 375 by 553 upright, or 664 by 390 on its side, picking a card leaves all that a
// move needs in view and uncovered, wherever the page was scrolled to.
import { withTab } from "./support/chromium.mjs";
import { report } from "./support/report.mjs";
import { crowdedEvening, resume, unseen } from "./support/sight.mjs";

const sizes = (widths, heights) => widths.flatMap(width => heights.map(height => [width, height]));
const phones = [
  ...sizes([375, 390, 430, 535, 536, 619], [553, 600, 664, 780, 932]),
  ...sizes([664, 740, 844, 932, 1059], [390, 430, 559]),
];

const needed = ".relative button, .glimpse, .move, .tool, .prompt";

await withTab(async tab => {
  for (const [width, height] of phones) {
    await tab.open(width, height);
    await resume(tab, crowdedEvening);
    const faults = [];
    for (const share of [0, 0.1, 0.2, 0.3, 0.5, 1]) {
      await tab.run(share => scrollTo(0, share * document.body.scrollHeight), share);
      await tab.click(".is-glance");
      faults.push(...await tab.run(unseen, needed));

      // A refused glance has the longest prompt.
      await tab.click(".relative.of-felix button");
      faults.push(...await tab.run(unseen, needed));
      await tab.click(".is-glance");
    }

    report(`${width} by ${height}`, faults);
  }
});
