#!/usr/bin/env node
// Makes a tape at a person's pace beside 3,650 others, and kills the browser a minute later. It
// takes three minutes, so the gate doesn't run it:
//
//     stet build && SITE=site/tmp/site slow/killed-browser.mjs
import assert from "node:assert/strict";
import { setTimeout as sleep } from "node:timers/promises";
import { serve, withProfile } from "../test/helpers/browser.mjs";

const titles = [
  "Unsent Letters", "Lilac Motel", "Sleep Walker", "Smoke Signal", "November Again", "Low Tide",
  "Soft Static", "Teeth First", "Rain on Tin", "Wrong Number", "Riot Diet", "Beach Radio",
];
const cards = [2, 0, 4, 1, 3, 6, 9, 5, 11, 7, 10, 14];
const ends = [..."RLLRRRLRLLLL"].map(end => (end === "L" ? "left" : "right"));
const moves = [...cards.map((card, at) => ({ add: [card, ends[at]] })), "flip"];
const tapes = Array.from({ length: 3650 }, (_, at) => ({ number: at + 2, moves }));

const origin = await serve(process.env.SITE);

async function survivesKill(saved) {
  await withProfile(async start => {
    let browser = start();
    let tab = await browser.open(`${origin}/?deal=1`);
    await tab.run(`Object.assign(localStorage, ${JSON.stringify(saved)}).sound = false`);
    await browser.quit();

    browser = start();
    tab = await browser.open(`${origin}/?deal=1`);
    for (const [at, title] of titles.entries()) {
      await tab.click(`.held[aria-label^="${title},"]`);
      await tab.click(`[aria-label="Add to the ${ends[at]} end"]`);
      await sleep(5000);
    }
    await tab.click(".ready button");
    await tab.waitFor(`document.querySelector(".notes input")`);
    await tab.run(`document.querySelector(".notes input").focus()`);
    for (const text of "Late Bus") await tab.call("Input.insertText", { text });
    await sleep(62_000);
    await browser.kill();

    tab = await start().open(`${origin}/?deal=1`);
    await tab.click("[aria-label=Shelf]");
    await tab.waitFor(`document.querySelector(".spine")`);
    assert.equal((await tab.texts(".spine .words b"))[0], "Late Bus");
    assert.equal((await tab.texts(".spine .standing"))[0], "87 Silver");
    await tab.run(`document.querySelector(".find input").focus()`);
    await tab.call("Input.insertText", { text: "deal" });
    await tab.waitFor(`document.querySelector("#found")`);
    assert.deepEqual(await tab.texts("#found"), ["3,651 of 3,651 deals"]);
  });
}

const filed = tapes.map((tape, place) => [`tape/${tape.number}`, JSON.stringify({ place, tape })]);
await Promise.all([
  survivesKill(Object.fromEntries(filed)),

  // This is how earlier releases saved them.
  survivesKill({ tapes: JSON.stringify({ tapes }) }),
]);
