#!/usr/bin/env node
// The picture comes back by itself after the browser has reset its graphics.
import assert from "node:assert/strict";
import { createHash } from "node:crypto";
import { onCanvas, withTower } from "./support/tower.mjs";

// This runs in the page.
function installStandIns() {
  // The pens that have been asked for since the picture was last sized. Most of their canvases
  // aren't in the document.
  const pens = new Set();
  window.pensInUse = () => [...pens];
  const getContext = HTMLCanvasElement.prototype.getContext;
  HTMLCanvasElement.prototype.getContext = function (...values) {
    const pen = getContext.apply(this, values);
    if (this.isConnected) pens.clear();
    pens.add(pen);
    return pen;
  };

  // As in the HTML standard, a canvas comes back blank, and with its pen's settings forgotten.
  window.loseAndRestore = pen => {
    for (const name of ["contextlost", "contextrestored"]) {
      pen.reset();
      pen.canvas.dispatchEvent(new Event(name));
    }
  };
}

await withTower(async ({ tab, open, wait }) => {
  const figures = () => tab.texts(".clock, .ledger dd, .left");
  const resetAll = () => tab.call(() => pensInUse().forEach(loseAndRestore));
  const pressTower = (x, y) => tab.clickAt(...onCanvas(x, y));

  async function picture() {
    const data = await tab.call(() => document.querySelector("canvas").toDataURL());
    return createHash("sha256").update(data).digest("hex");
  }

  async function expectToOutlastTwoResets(game) {
    await tab.click("Pause");
    await wait(0.2);
    const before = [await picture(), await figures()];
    for (const reset of ["first", "second"]) {
      await resetAll();
      await wait(1);
      assert.deepEqual([await picture(), await figures()], before, `${game}, after a ${reset} reset`);
    }
  }

  await tab.beforeEachLoad(installStandIns);

  await open("Bubble Bath");
  await pressTower(100, 700);
  await wait(1);
  await expectToOutlastTwoResets("Bubble Bath");
  for (const skylight of [432, 80]) await pressTower(skylight, 4);
  assert.deepEqual(await tab.texts(".windows, .tool-soap .left"), ["89.9 s", "Shut all windows"]);

  await open("Free play");
  await tab.click("Open all windows");
  const inSky = async () => Number((await tab.texts(".totals b"))[1].replace(",", ""));
  while (await inSky() < 4663 / 2) await wait(1);
  await expectToOutlastTwoResets("free play");

  // Whichever canvas is lost, and whenever, the picture is the one that new canvases would get.
  // Pouring Night back makes the page paint the sky again, which brings up its spare sheet.
  await open("Lights Out");
  const canvasCount = await tab.call(() => pensInUse().length);
  assert(canvasCount > 1);
  for (let lost = 0; lost < canvasCount; lost++) {
    await tab.call(lost => loseAndRestore(pensInUse()[lost]), lost);
    await pressTower(440, 680);
    await wait(0.2);
    await tab.click("Pause");
    await wait(2.5);
    const mended = await picture();
    for (const width of [1190, 1200]) {
      await tab.resize(width, 892);
      await wait(0.1);
    }

    assert.equal(mended, await picture(), `after losing canvas ${lost} in a running game`);
  }
});
