#!/usr/bin/env node
// The keyboard's focus ring has a contrast of 3 to 1 against what's behind it, all the way round.
// Each control is photographed with the focus and without it, so this knows nothing of the styles.
import { withTab } from "./support/chromium.mjs";
import { report } from "./support/report.mjs";

const leastContrast = 3;

// A ring is looked for within this many pixels of its control's edge.
const reach = 8;

// Runs in the page. At each point along the control's four sides, it finds the best contrast that
// two pixels across the edge have with what they covered. It returns the worst of those.
async function weakestContrast(withRing, without, reach) {
  async function luminances(png) {
    const bytes = Uint8Array.from(atob(png), letter => letter.charCodeAt(0));
    const picture = await createImageBitmap(new Blob([bytes]));
    const { width, height } = picture;
    const canvas = new OffscreenCanvas(width, height).getContext("2d");
    canvas.drawImage(picture, 0, 0);
    const { data } = canvas.getImageData(0, 0, width, height);
    const linear = byte => byte <= 10 ? byte / 255 / 12.92 : ((byte / 255 + 0.055) / 1.055) ** 2.4;
    const at = (x, y) => [0.2126, 0.7152, 0.0722]
      .reduce((sum, weight, channel) => sum + weight * linear(data[(y * width + x) * 4 + channel]), 0);
    return { width, height, at };
  }

  const [lit, plain] = [await luminances(withRing), await luminances(without)];
  const contrast = (x, y) => {
    const [a, b] = [lit.at(x, y) + 0.05, plain.at(x, y) + 0.05];
    return Math.max(a / b, b / a);
  };
  const across = contrastAt =>
    Array.from({ length: 2 * reach }, (_, depth) => contrastAt(depth)).sort((a, b) => b - a)[1];

  // The corners are left out, since they're rounded.
  const corner = reach + 12, found = [];
  for (let x = corner; x < lit.width - corner; x++) {
    found.push(across(depth => contrast(x, depth)), across(depth => contrast(x, lit.height - 1 - depth)));
  }
  for (let y = corner; y < lit.height - corner; y++) {
    found.push(across(depth => contrast(depth, y)), across(depth => contrast(lit.width - 1 - depth, y)));
  }

  return found.length > 0 ? Math.min(...found) : 0;
}

async function checkFocused(tab, place) {
  const { name, clip } = await tab.run(reach => {
    const control = window.lastFocused = document.activeElement;
    control.scrollIntoView({ block: "center" });
    const box = control.getBoundingClientRect();
    return {
      name: control.ariaLabel ?? (control.labels?.[0] ?? control).textContent.slice(0, 30),
      clip: {
        x: Math.round(box.x + scrollX) - reach,
        y: Math.round(box.y + scrollY) - reach,
        width: Math.round(box.width) + 2 * reach,
        height: Math.round(box.height) + 2 * reach,
      },
    };
  }, reach);

  const withRing = await tab.screenshot(clip);
  await tab.run(() => lastFocused.blur());
  const without = await tab.screenshot(clip);
  await tab.run(() => lastFocused.focus());

  const contrast = await tab.run(weakestContrast, withRing, without, reach);
  const faults = contrast >= leastContrast ? [] : ["the ring is too faint"];
  report(`${contrast.toFixed(1)} to 1 on "${name}", ${place}`, faults);
  return name;
}

// Presses Tab until it has been everywhere that it goes, which has to include these places.
async function checkEveryStop(tab, place, expected) {
  await tab.run(() => { window.visited = new Set() });
  const names = [];
  for (let presses = 0; presses < 40; presses++) {
    await tab.pressTab();
    const isNew = await tab.run(() => {
      const control = document.activeElement;
      return control !== document.body && !visited.has(control) && Boolean(visited.add(control));
    });
    if (isNew) names.push(await checkFocused(tab, place));
  }

  const missed = expected.filter(wanted => !names.some(name => name.includes(wanted)));
  report(`the stops of Tab, ${place}`, missed.map(wanted => `it never reached "${wanted}"`));
}

async function play(tab, card, ...people) {
  await tab.click(`.move.is-${card}`);
  for (const person of people) await tab.click(`.relative.of-${person} button`);
}

await withTab(async tab => {
  for (const [width, height] of [[1280, 800], [360, 740]]) {
    const check = (place, ...expected) => checkEveryStop(tab, `${place} at ${width} pixels`, expected);
    await tab.open(width, height);
    await check("in Sunday Tea", "Hint", "Felix, on the porch", "Whisper");

    await tab.click("nav button", "Rules");
    await check("in the rules", "Close");
    await tab.click("dialog button", "Close");
    await tab.click("nav button", "Gatherings");
    await tab.click(".tile", "Dinner 1");
    await play(tab, "wait");
    await tab.click("nav button", "Gatherings");
    await tab.click("dialog button", "Open");
    await check("in the album", "Sunday Tea", "The Centenary", "Banquet 1", "Number", "Open");

    await tab.click(".tile", "Vivian Drops In");
    await play(tab, "wait");
    await play(tab, "wait");
    await tab.click("nav button", "Undo");
    await play(tab, "whisper", "walter");
    await check("with a crowded kitchen and a card picked up", "Undo", "Redo", "Gran, in the kitchen");

    await tab.click("nav button", "Gatherings");
    await tab.click(".tile", "The Centenary");
    for (let course = 0; course < 5; course++) await play(tab, "wait");
    await check("with six in the parlor", "Pip, in the parlor");

    await tab.click("nav button", "Gatherings");
    await tab.click(".tile", "Sunday Tea");
    await play(tab, "whisper", "walter", "gran");
    await play(tab, "toast", "walter");
    await check("after a toast", "Play it again", "Next: Thin Walls");
  }
});
