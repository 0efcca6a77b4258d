#!/usr/bin/env node
// At any zoom up to 400%, with the usual font or the largest, scrolling brings all that a move
// needs into view, uncovered.
import { withTab } from "./support/chromium.mjs";
import { report } from "./support/report.mjs";
import { crowdedEvening, resume, unseen } from "./support/sight.mjs";

const windows = [[1280, 600], [1366, 650], [1920, 950], [1280, 1400]];
const zooms = [1, 1.25, 1.5, 1.75, 2, 2.5, 3, 4];

await withTab(async tab => {
  for (const [width, height] of windows) {
    for (const zoom of zooms) {
      for (const font of [16, 24]) {
        await tab.open(Math.round(width / zoom), Math.round(height / zoom), font);
        await resume(tab, crowdedEvening);

        // A refused glance has the longest prompt.
        await tab.click(".is-glance");
        await tab.click(".relative.of-felix button");
        const faults = await tab.run(unseen, ".head, .name, .glimpse, .move, .tool, .prompt", true);

        for (let course = 0; course < 3; course++) await tab.click(".is-wait");
        faults.push(...await tab.run(unseen, ".finale :is(h2, p, button), .tool", true));
        report(`${width} by ${height} at ${zoom * 100}%, with a font of ${font}`, faults);
      }
    }
  }
});
