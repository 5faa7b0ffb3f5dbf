#!/usr/bin/env node
// Fills a real browser's storage, which still takes a write that leaves it no fuller. A page test's
// full storage takes none.
import assert from "node:assert/strict";
import { serve, withProfile } from "./helpers/browser.mjs";

const moves = [...Array.from({ length: 12 }, (_, card) => ({ add: [card, "right"] })), "flip"];
const friends = ["Ana", "Cy"].map(name => [{ number: 1, name, retakes: 0, moves }, {}]);
const older = {
  tapes: JSON.stringify({ tapes: [{ number: 1, moves }] }),
  friends: JSON.stringify({ tapes: friends }),
};

const fill = `localStorage.filler = "";
  for (let size = 1 << 23; size >= 1; size >>= 1) {
    try { localStorage.filler += "x".repeat(size) } catch {}
  }`;

await withProfile(async start => {
  const browser = start();
  const deal = `${await serve(process.env.SITE)}/?deal=1`;
  await (await browser.open(deal)).run(`void Object.assign(localStorage, ${JSON.stringify(older)})`);
  const tab = await browser.open(deal);
  await tab.run(`${fill} localStorage.filler.length`);

  await tab.click(".segmented button:last-child");
  await tab.waitFor(`document.querySelector("#unsaved")`);

  // Removing a friend's tape needs no room, even if an earlier release saved it.
  await tab.click(".standings tr:nth-child(3) button");
  await tab.waitFor(`document.querySelector(".whose")?.textContent === "Ana's tape"`);
  await tab.click(".actions button:last-child");
  await tab.click(".confirm-buttons .danger");
  const other = await browser.open(deal);
  await other.waitFor(`document.querySelectorAll(".standings bdi").length === 3`);
  assert.deepEqual(await other.texts(".standings bdi"), ["The DJ", "You", "Cy"]);
});
