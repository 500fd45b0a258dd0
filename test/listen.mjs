#!/usr/bin/env node
// Listens to the built page for the first seconds of a trip. Page tests can see what's sent to the
// speaker, and this checks the samples that come out of it.
import assert from "node:assert/strict";
import { test } from "node:test";
import { assertCallsAt, beatsIn, callsIn, level } from "./listen/ear.mjs";
import { record } from "./listen/recorder.mjs";

// Three drums say "clear", and then two say "rock, right".
const drumming = "LHL".repeat(3) + "HLHHH".repeat(2);
const dueMs = [
  ...[440, 1240, 2040].flatMap(start => [0, 200, 400].map(ms => start + ms)),
  ...[3940, 5340].flatMap(start => [0, 200, 400, 800, 1000].map(ms => start + ms)),
];

test("with steady frames", async it => {
  const sound = await record({ frameLengths: [16], paddlingMs: 7000 });
  const beats = beatsIn(sound);

  await it.test("each beat is heard in its own tone, and on time", () => {
    assert.equal(beats.map(beat => beat.tone).join(""), drumming);
    assert.deepEqual(beats.filter((beat, n) => Math.abs(beat.atMs - dueMs[n]) > 20), []);
  });

  await it.test("a message crosses from bank to bank, louder each time", () => {
    const [far, middle, near] = [beats[0], beats[3], beats[6]];
    assert.deepEqual([far.side, middle.side, near.side], ["left", "right", "left"]);
    assert.ok(2 * far.strength < middle.strength && middle.strength < near.strength);
  });

  await it.test("the river is heard until a pause, and nothing is clipped", () => {
    for (const ear of [sound.left, sound.right]) {
      assert.ok(level(ear, 200, 400) > 0.005);
      assert.ok(level(ear, 9000, 10_000) < 0.0005);
      assert.ok(ear.every(sample => Math.abs(sample) <= 1));
    }
  });
});

test("with frames that stutter and stall, the same beats are heard, and apart", async () => {
  const frameLengths = [400, 400, 16, 16, 400, 30, 250, 5];
  assertAllHeardApart(await record({ frameLengths, paddlingMs: 10_000 }));
});

test("when a busy browser hands over a frame late, the beats are still heard apart", async () => {
  assertAllHeardApart(await record({ frameLengths: [16], stalls: [0, 0, 230], paddlingMs: 7500 }));
});

for (const seed of [1, 2, 3, 4, 5, 6]) {
  test(`however frames and stalls fall, the beats are all heard, apart (${seed})`, async () => {
    assertAllHeardApart(await record(drawTiming(seed)));
  });
}

test("on a link's first screen, each drum that's touched is heard by itself", async () => {
  const beats = beatsIn(await record({ touches: ["high", "low", "high"] }));
  assert.equal(beats.map(beat => beat.tone).join(""), "HLH");
});

for (const [drum, tone] of [["low", "L"], ["high", "H"]]) {
  test(`the very first touch is heard without waiting for another (${drum})`, async () => {
    assert.deepEqual(beatsIn(await record({ touches: [drum] })).map(beat => beat.tone), [tone]);
  });
}

// Draws enough frames for seven seconds of the trip, to which a frame adds at most 250 ms.
function drawTiming(seed) {
  let state = seed * 104729;
  const below = limit => (state = (state * 16807) % 2147483647) % limit;
  const frameLengths = [], stalls = [];
  let tripMs = 0, paddlingMs = 0;
  while (tripMs < 7000) {
    const length = 4 + below(below(6) === 0 ? 400 : 30);
    const stall = below(3) === 0 ? below(500) : 0;
    tripMs += Math.min(250, (stalls.at(-1) ?? 0) + length);
    paddlingMs += length + stall;
    frameLengths.push(length);
    stalls.push(stall);
  }

  return { frameLengths, stalls, paddlingMs };
}

function assertAllHeardApart(sound) {
  const beats = beatsIn(sound);
  assert.equal(beats.map(beat => beat.tone).join(""), drumming);
  assert.deepEqual(beats.filter((beat, n) => n > 0 && beat.atMs - beats[n - 1].atMs < 180), []);

  // Each of the two messages has its call with its first beat, even if that had to wait its turn.
  assertCallsAt(callsIn(sound).calls, [beats[0].atMs, beats[9].atMs]);
}
