#!/usr/bin/env node
// Opens friends' links in several real tabs at once. Every tape has to be kept.
import assert from "node:assert/strict";
import { setTimeout as sleep } from "node:timers/promises";
import { serve, withProfile } from "./helpers/browser.mjs";

const links = {
  "Ana scored 106": "h7gFNAdsLd8wdmvzlE2-QE0QFAMGBxIZChsMAQUhQENBbmEBAMBWcw7edcfade",
  "Cy scored 106": "h7gFNAdsLd8wdmvzlE2-QE0TEBQGBQEZEhsXHBohQEJDeQEAwFZze7b4d4e6",
  "Di scored 87": "h7gFNAdsLd8wdmvzlE2-QE0SAAQRExYJFQsHCg4hQEJEaQEAwFZz8136d477",
  "Ed scored 106": "h7gFNAdsLd8wdmvzlE2-QE0QFAMGBxIZChsMAQUhQEJFZAEAwFZz27ac6b00",
};
const [ana, cy, di, ed] = Object.keys(links);

await withProfile(async start => {
  const browser = start();

  async function openTogether(senders, kept, count) {
    // Another port is another origin, so each try starts with nothing saved.
    const deal = `${await serve(process.env.SITE)}/?deal=1`;
    const tabs = await Promise.all(senders.map(line => browser.open(`${deal}#tape=${links[line]}`)));
    await sleep(3000);
    const lists = await Promise.all(tabs.map(tab => tab.texts("#sealed li")));
    await Promise.all(tabs.map(tab => tab.close()));

    const tab = await browser.open(deal);
    const listed = await tab.texts("#sealed li");
    assert.deepEqual(listed.toSorted(), kept);
    for (const list of lists) assert.deepEqual(list, listed);
    await tab.click("[aria-label=Shelf]");
    await tab.waitFor(`document.querySelector(".spine")`);
    assert.deepEqual(await tab.texts(".from-friends"), [count]);
    await tab.close();
  }

  for (let tries = 0; tries < 8; tries++) {
    await openTogether([ana, cy, di, ed], [ana, cy, di, ed], "4 from friends");
  }
  await openTogether([ana, ana, ana, ana], [ana], "1 from a friend");
});
