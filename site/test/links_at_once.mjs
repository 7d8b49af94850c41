#!/usr/bin/env node
// Opens links in several tabs at once. No beach may be lost, and each tab has to show its own.
import { setTimeout as sleep } from "node:timers/promises";
import { serve, withChromium } from "./chromium.mjs";

const easy = { name: "Easy", limit: 13, link: "AAgBBAAAAQQBAAIBAQAEAQEABQFFYXN5REVelA" };
const hard = { name: "Hard", limit: 5, link: "AAABBAAAAQQBAAIBAQAEAQEABQFIYXJkzIuY9w" };
const fair = { name: "Fair", limit: 8, link: "AAMBBAAAAQQBAAIBAQAEAQEABQFGYWlyB1OoMg" };

// `gap` is the time from one tab's start to the next's, in milliseconds.
async function openTogether(browser, site, beaches, gap) {
  const tabs = await Promise.all(beaches.map(() => browser.newTab()));
  await Promise.all(beaches.map(async (beach, at) => {
    await sleep(at * gap);
    await tabs[at].visit(`${site}/#beach=${beach.link}`);
    await tabs[at].expect(".chooser", [beach.name]);
  }));

  const another = await browser.newTab();
  await another.visit(`${site}/`);
  await another.expect("h1", ["Boats on Rollers"]);
  await another.press("b");
  await another.expect(".own .level strong", beaches.map(beach => beach.name));
  for (const [at, beach] of beaches.entries()) {
    await tabs[at].expect(".chooser, .moves-left", [beach.name, `${beach.limit} moves left`]);
  }

  await browser.close();
}

await withChromium(async freshBrowser => {
  const slowSite = await serve(process.env.SITE, { delay: 2000 });
  await openTogether(await freshBrowser(), slowSite, [easy, hard], 700);
  const site = await serve(process.env.SITE);
  for (let tries = 0; tries < 10; tries++) {
    await openTogether(await freshBrowser(), site, [easy, hard, fair], 0);
  }
});
