#!/usr/bin/env node
// What the page does when it can't have the clipboard or the search's script. A page test's browser
// refuses neither.
import { serve, withChromium } from "./chromium.mjs";

async function copyWithoutClipboard(browser) {
  const site = await serve(process.env.SITE);
  const link = `${site}/#beach=AAgBBAAAAQQBAAIBAQAEAQEABQFFYXN5REVelA`;
  await browser.deny("clipboard-write");
  const tab = await browser.newTab();
  await tab.visit(link);
  await tab.expect(".chooser", ["Easy"]);
  await tab.press("b");
  await tab.click("[aria-label='Copy link to Easy']");
  await tab.expect(".own label", ["Copy this link"]);
  await tab.expect(".own label input", [link]);
  if (await tab.evaluate(`document.body.textContent.includes("Link copied.")`)) {
    throw Error("the page says that it copied the link");
  }
}

async function checkWithoutSearch(browser) {
  let isDown = false;
  const tab = await browser.newTab();
  await tab.visit(`${await serve(process.env.SITE, { isDown: () => isDown })}/`);
  await tab.expect(".moves-left", ["9 moves left"]);
  isDown = true;
  await tab.press("b");
  await tab.click("[aria-label='Build on a copy of First Drops']");
  await tab.press("c");
  const excuse = "The search couldn't be started. Try again when you're online.";
  await tab.expect("footer [role=status]", [excuse]);
  await tab.expect("footer .primary:disabled", ["Keep"]);
  isDown = false;
  await tab.press("c");
  await tab.expect("footer [role=status]", ["Par 5."]);
  await tab.expect("footer .primary:enabled", ["Keep"]);
}

await withChromium(async freshBrowser => {
  await copyWithoutClipboard(await freshBrowser());
  await checkWithoutSearch(await freshBrowser());
});
