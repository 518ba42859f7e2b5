#!/usr/bin/env node
// What two mouse buttons do to a pour, and which cursor shows where.
import assert from "node:assert/strict";
import { onCanvas, withTower } from "./support/tower.mjs";

const [sky, room, skylight, lobbyWindow] =
  [onCanvas(-100, 100), onCanvas(270, 380), onCanvas(80, 4), onCanvas(4, 688)];

await withTower(async ({ tab, open, wait }) => {
  async function expectSoapAfterASecond(left) {
    await wait(1);
    assert.deepEqual(await tab.texts(".tool-soap .left"), [left]);
  }

  async function cursorAt(place) {
    await tab.pointAt(...place);
    await wait(0.1);
    return tab.call(() => getComputedStyle(document.querySelector("canvas")).cursor);
  }

  // Only the left button starts a pour, which lasts until both are up.
  await open("Bubble Bath");
  await tab.buttonDown("right", ...sky);
  await expectSoapAfterASecond("90.0 s");
  await tab.buttonUp("right", ...sky);
  await tab.buttonDown("left", ...sky);
  await expectSoapAfterASecond("88.9 s");
  await tab.buttonDown("right", ...sky);
  await tab.buttonUp("left", ...sky);
  await expectSoapAfterASecond("87.9 s");
  await tab.buttonUp("right", ...sky);
  await expectSoapAfterASecond("87.9 s");

  // The cursor is a hand only over a window that can open.
  assert.equal(await cursorAt(skylight), "pointer");
  assert.equal(await cursorAt(room), "crosshair");
  assert.equal(await cursorAt(lobbyWindow), "crosshair");
  await open("Free play");
  assert.equal(await cursorAt(lobbyWindow), "pointer");
});
