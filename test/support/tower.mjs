// The steps that the scripts share.
import { withTab } from "./chromium.mjs";

// This runs in the page. Frames come only when they're asked for, 15 to a second, so that a slow
// machine changes nothing.
function holdFrames() {
  let now = 0, waiting = [];
  window.requestAnimationFrame = callback => waiting.push(callback);
  window.runFrames = async count => {
    for (let frame = 0; frame < count; frame++) {
      now += 1000 / 15;
      for (const callback of waiting.splice(0)) callback(now);
      await new Promise(done => setTimeout(done));
    }
  };
}

// At 1,200 by 892 a unit is one pixel, and the tower's corner is at (344, 142).
export const onCanvas = (x, y) => [x + 344, y + 142];

export const withTower = steps => withTab(["--disable-gpu"], async tab => {
  const wait = seconds => tab.call(count => runFrames(count), Math.ceil(seconds * 15));

  // Loads the page afresh, and starts the shift that has this title.
  async function open(title) {
    await tab.load();
    if (title !== "Free play") {
      for (const label of ["Shifts", title, "Start the shift"]) await tab.click(label);
    }

    await wait(0.2);
  }

  await tab.beforeEachLoad(holdFrames);
  await tab.resize(1200, 892);
  await steps({ tab, open, wait });
});
