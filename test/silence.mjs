#!/usr/bin/env node
// Plays the built page in browsers whose sound doesn't work, which a page test can't arrange.
import assert from "node:assert/strict";
import { test } from "node:test";
import { play } from "./studio/studio.mjs";

const notice = "There's no sound here. Switch captions on.";

for (const audio of ["throws", "is missing"]) {
  test(`if the audio context ${audio}, the game runs silently and says so`, async () => {
    const cases = [false, true].map(hasCaptions => ({ audio, hasCaptions }));
    const trips = await play(paddleInSilence, cases);
    for (const trip of trips) {
      assert.ok(trip.metersAfterSixSeconds < 225, `${trip.metersAfterSixSeconds} m are left`);
      assert.equal(trip.rocksOnMap, 16);
      assert.deepEqual(trip.spelled, ["You said “rock”."]);
      assert.deepEqual(trip.alerts, []);
    }

    assert.deepEqual(trips.map(trip => trip.notices), [[notice], []]);
  });
}

async function paddleInSilence(player, { audio, hasCaptions }) {
  if (audio === "is missing") delete window.AudioContext;
  else window.AudioContext = function () { throw new DOMException("no", "NotSupportedError"); };

  for (const drum of ["high", "low", "high"]) await player.click(drum);
  const spelled = player.texts(".heard p");
  if (hasCaptions) await player.click("Captions");
  await player.pushOff();
  const notices = player.texts(".notice span");
  await player.wait(6000);
  const metersAfterSixSeconds = player.metersLeft();
  await player.wait(70_000);
  const rocksOnMap = player.texts(".map .rock").length;
  const alerts = player.texts("[role=alert]").filter(Boolean);
  return { spelled, notices, metersAfterSixSeconds, rocksOnMap, alerts };
}
