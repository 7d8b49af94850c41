#!/usr/bin/env node
// A phone sends no click for a tap that slides more than about 8 pixels. A page test's browser allows
// 15, so this one is given a phone's limit.
import { serve, withChromium } from "./chromium.mjs";

async function slide(tab, selector, pixels) {
  const { x, y } = await tab.middleOf(selector);
  const touch = (type, touchPoints) => tab.call("Input.dispatchTouchEvent", { type, touchPoints });
  await touch("touchStart", [{ x, y }]);
  await touch("touchMove", [{ x: x + pixels, y }]);
  await touch("touchEnd", []);
}

await withChromium(async freshBrowser => {
  const tab = await (await freshBrowser()).newTab();
  const phone = { width: 390, height: 800, deviceScaleFactor: 1, mobile: true };
  await tab.call("Emulation.setDeviceMetricsOverride", phone);
  await tab.call("Emulation.setTouchEmulationEnabled", { enabled: true });
  const features = [{ name: "prefers-reduced-motion", value: "reduce" }];
  await tab.call("Emulation.setEmulatedMedia", { features });
  await tab.visit(`${await serve(process.env.SITE)}/`);
  await tab.expect(".moves-left", ["9 moves left"]);
  for (const pixels of [10, 12]) {
    for (const [selector, left] of [[".boat", 8], [".side-hull", 7], [".tools button", 8]]) {
      await slide(tab, selector, pixels);
      await tab.expect(".moves-left", [`${left} moves left`]);
    }

    await tab.press("r");
    await tab.expect(".moves-left", ["9 moves left"]);
    await slide(tab, ".handle", pixels);
    await tab.expect(".lifted, .moves-left", ["", "9 moves left"]);
    await tab.press("Escape");
  }
}, ["--touch-slop-distance=8"]);
