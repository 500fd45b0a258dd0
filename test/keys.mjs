#!/usr/bin/env node
// Plays the built page with keyboards that a page test doesn't have. A key event's `key` is what it
// types, and its `code` is its place, named for what's there on a US keyboard.
import assert from "node:assert/strict";
import { test } from "node:test";
import { play } from "./studio/studio.mjs";

test("W ends its hold when it comes up as ∑, with a Mac's Option key down", async () => {
  const results = await play(async player => {
    await player.pushOff();
    await player.keyDown({ key: "w", code: "KeyW" });
    const held = player.pressed();
    await player.wait(2000);
    await player.keyDown({ key: "Alt", code: "AltLeft", altKey: true });
    await player.keyUp({ key: "∑", code: "KeyW", altKey: true });
    await player.wait(1500);
    const before = player.metersLeft();
    await player.wait(2000);
    return { held, letGo: player.pressed(), meters: before - player.metersLeft() };
  }, [{}]);
  assert.deepEqual(results, [{ held: ["Hurry"], letGo: [], meters: 8 }]);
});
