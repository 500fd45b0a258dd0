#!/usr/bin/env node
// Pinches the built page on a phone. A page test can't read how far the browser has zoomed.
import assert from "node:assert/strict";
import { test } from "node:test";
import { play } from "./studio/studio.mjs";

test("fingers can't zoom in on the river, but can leave a zoom that began at the jetty", async () => {
  const [isZoomed] = await play(pinchAbout, [{}], { river: "flood=7", isStyled: true });
  assert.deepEqual(isZoomed, {
    spreadOnRiver: false,
    spreadAtJetty: true,
    pushedOff: true,
    pinchedOnRiver: false,
    spreadAgain: false,
  });
});

async function pinchAbout(player) {
  const phone = { width: 390, height: 780, deviceScaleFactor: 1, mobile: true };
  await player.find("Push off");
  await player.devtools("Emulation.setDeviceMetricsOverride", phone);
  await player.devtools("Emulation.setTouchEmulationEnabled", { enabled: true, maxTouchPoints: 2 });

  const isZoomed = async () => {
    await player.settle();
    return visualViewport.scale !== 1;
  };

  // Moves two fingers from one gap to another. The gaps are in the screen's own pixels.
  const moveFingers = async (fromGap, toGap) => {
    await player.settle();
    const steps = 10;
    for (let step = 0; step <= steps; step++) {
      const gap = fromGap + ((toGap - fromGap) * step) / steps;
      const { scale } = visualViewport;
      const touchPoints =
        [-1, 1].map((side, id) => ({ id, x: (195 + (side * gap) / 2) / scale, y: 390 / scale }));
      const type = step === 0 ? "touchStart" : "touchMove";
      await player.devtools("Input.dispatchTouchEvent", { type, touchPoints });
      await player.settle();
    }

    await player.devtools("Input.dispatchTouchEvent", { type: "touchEnd", touchPoints: [] });
    return isZoomed();
  };

  await player.pushOff();
  const spreadOnRiver = await moveFingers(150, 300);
  await player.click("Pause");
  await player.click("Back to the jetty");
  const spreadAtJetty = await moveFingers(150, 300);
  await player.pushOff();
  const pushedOff = await isZoomed();
  const pinchedOnRiver = await moveFingers(360, 80);
  const spreadAgain = await moveFingers(150, 300);
  return { spreadOnRiver, spreadAtJetty, pushedOff, pinchedOnRiver, spreadAgain };
}
