#!/usr/bin/env node
// Plays the built page in browsers whose sound doesn't work, which a page test can't arrange.
import assert from "node:assert/strict";
import { test } from "node:test";
import { isDeepStrictEqual } from "node:util";
import { play } from "./studio/studio.mjs";

const notice = "There's no sound here. Switch captions on.";

for (const audio of ["throws", "is missing"]) {
  test(`if the audio context ${audio}, the game runs silently and says so`, async () => {
    const cases = [false, true].map(hasCaptions => ({ audio, hasCaptions }));
    const trips = await play(paddleInSilence, cases);
    for (const trip of trips) {
      assert.ok(trip.metersAfterSixSeconds < 225, `${trip.metersAfterSixSeconds} m are left`);
      assert.equal(trip.rocksOnMap, 16);
      assert.deepEqual(trip.spelled, ["You said “rock”."]);
      assert.deepEqual(trip.alerts, []);
    }

    assert.deepEqual(trips.map(trip => trip.notices), [[notice], []]);
  });
}

test("whichever part of Web Audio fails, and whenever, the trip is the same", async () => {
  const [sound] = await play(paddleWithFault, [{}]);
  assert.ok(sound.used.includes("AudioContext") && sound.used.includes("AudioNode.connect"));
  assert.deepEqual(sound.trip, { progress: ["224 m to go · 5 pots · 0:04"], alerts: [] });

  const faults = [
    ...sound.used.map(broken => ({ broken, fromMs: 0 })),
    ...sound.usedUnderWay.map(broken => ({ broken, fromMs: 1000 })),
  ];
  const results = await play(paddleWithFault, faults);
  assert.deepEqual(faults.filter((_, n) => !results[n].hasFailed), []);
  assert.deepEqual(faults.filter((_, n) => !isDeepStrictEqual(results[n].trip, sound.trip)), []);

  // The sounds take a while to work out, so doing that again for each cue would slow the river.
  assert.deepEqual(faults.filter((_, n) => results[n].contexts > 3), []);
});

async function paddleInSilence(player, { audio, hasCaptions }) {
  if (audio === "is missing") player.removeWebAudio();
  else window.AudioContext = function () { throw new DOMException("no", "NotSupportedError"); };

  for (const drum of ["high", "low", "high"]) await player.click(drum);
  const spelled = player.texts(".heard p");
  if (hasCaptions) await player.click("Captions");
  await player.pushOff();
  const notices = player.texts(".notice span");
  await player.wait(6000);
  const metersAfterSixSeconds = player.metersLeft();
  await player.wait(70_000);
  const rocksOnMap = player.texts(".map .rock").length;
  const alerts = player.texts("[role=alert]").filter(Boolean);
  return { spelled, notices, metersAfterSixSeconds, rocksOnMap, alerts };
}

// Notes each constructor, method and property of Web Audio that the page uses, so that one which is
// added later is tried too. From `fromMs` on, the one that's `broken` throws.
async function paddleWithFault(player, { broken, fromMs }) {
  const used = new Set(), usedUnderWay = new Set();
  let hasFailed = false, contexts = 0;
  const watch = (name, original) => {
    const run = how => (...args) => {
      used.add(name);
      if (player.nowMs >= 1000) usedUnderWay.add(name);
      if (name === broken && player.nowMs >= fromMs) {
        hasFailed = true;
        throw new DOMException("no", "InvalidStateError");
      }

      if (name === "AudioContext") contexts++;
      return how(...args);
    };

    return new Proxy(original, { apply: run(Reflect.apply), construct: run(Reflect.construct) });
  };

  for (const type of Object.getOwnPropertyNames(window)) {
    if (!/^(Base)?Audio|Node$/.test(type) || type === "Node") continue;
    const { prototype } = window[type];
    for (const [member, parts] of Object.entries(Object.getOwnPropertyDescriptors(prototype))) {
      if (member === "constructor") continue;
      for (const part of ["value", "get", "set"]) {
        if (typeof parts[part] !== "function") continue;
        parts[part] = watch(`${type}.${member}`, parts[part]);
      }

      Object.defineProperty(prototype, member, parts);
    }

    window[type] = watch(type, window[type]);
  }

  await player.pushOff();
  await player.wait(2000);
  await player.click("Left");
  await player.click("Pause");
  await player.click("Paddle on");
  await player.frame(0);
  await player.wait(2500);
  const progress = player.texts(".progress p");
  const trip = { progress, alerts: player.texts("[role=alert]").filter(Boolean) };
  return { trip, hasFailed, contexts, used: [...used], usedUnderWay: [...usedUnderWay] };
}
