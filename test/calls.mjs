#!/usr/bin/env node
// Listens to the built page for the lookouts' calls, on the leg where their drums are faintest.
import assert from "node:assert/strict";
import { test } from "node:test";
import { assertCallsAt, beatsIn, callsIn } from "./listen/ear.mjs";
import { record } from "./listen/recorder.mjs";

// On the night's river 5, these are when the first messages start. The last two come from far off.
for (const [pace, startsMs] of [
  ["drifting", [440, 3940, 6740, 9540, 17_940]],
  ["hurrying", [440, 2840, 5640, 12_640]],
]) {
  test(`at night, ${pace}`, async it => {
    const isHurrying = pace === "hurrying";
    const trip = { river: "leg=night&river=5", frameLengths: [20], paddlingMs: 20_000, isHurrying };
    const sound = await record(trip), withoutBell = await record({ ...trip, isBellMuted: true });
    const { calls, noise } = callsIn(sound), beats = beatsIn(sound);

    await it.test("each message has one call, even if its first beat can't be heard", () => {
      assertCallsAt(calls, startsMs);
      assert.deepEqual(beats.filter(beat => Math.abs(beat.atMs - startsMs.at(-2)) < 100), []);
    });

    await it.test("the calls are alike, and far above the river, the paddle and the birds", () => {
      const strengths = calls.map(call => call.strength);
      assert.ok(Math.min(...strengths) > 0.9 * Math.max(...strengths), `${strengths}`);
      assert.ok(Math.min(...strengths) > 5 * noise, `${strengths} against ${noise}`);
      assert.deepEqual(callsIn(withoutBell).calls, []);
    });

    await it.test("the calls hide no beat, and add none", () => {
      const before = beatsIn(withoutBell);
      assert.deepEqual(beats.map(beat => beat.tone), before.map(beat => beat.tone));
      const hasChanged = (beat, n) =>
        Math.abs(beat.atMs - before[n].atMs) > 4 || beat.strength < 0.9 * before[n].strength;
      assert.deepEqual(beats.filter(hasChanged), []);
    });
  });
}
