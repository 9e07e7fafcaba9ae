#!/usr/bin/env node
// After one visit to the first screen, the built page opens with its server gone, and has every
// picture that it draws.
import assert from "node:assert/strict";
import { withTab } from "./chromium.mjs";

// Runs in the page, and says of each picture on it whether it loads.
function loadPictures() {
  const pictures = [...document.querySelectorAll("img, image, link[rel=icon]")];
  return Promise.all(pictures.map((element) => {
    const address = element.getAttribute("src") ?? element.getAttribute("href");
    const picture = Object.assign(new Image(), { src: address });
    return picture.decode().then(() => [address, true], () => [address, false]);
  }));
}

await withTab(async (tab) => {
  await tab.click("Example");
  await tab.waitUntil(
    async () => (await navigator.serviceWorker.getRegistration())?.active?.state === "activated",
  );

  tab.server.stop();
  await assert.rejects(fetch(tab.server.address));
  await tab.open();
  assert.deepEqual(await tab.texts(".stamp"), ["Ready to load survey complete"]);

  const seen = new Set();
  for (const stop of ["Work", "North", "East", "South", "West", "Wires", "Access", "Details"]) {
    await tab.click(stop);
    for (const [address, isLoaded] of await tab.run(loadPictures)) {
      assert(isLoaded, `With no signal, ${address} is missing at ${stop}`);
      seen.add(address);
    }
  }

  // These two aren't on the first screen, so they can only have come from the kept copy.
  assert(seen.has("./pictures/limb.svg") && seen.has("./pictures/pond.svg"));
});
