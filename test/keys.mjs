#!/usr/bin/env node
// Plays the built page with keyboards that a page test doesn't have. A key event's `key` is what it
// types, and its `code` is its place, named for what's there on a US keyboard.
import assert from "node:assert/strict";
import { test } from "node:test";
import { play } from "./studio/studio.mjs";

test("W ends its hold when it comes up as ∑, with a Mac's Option key down", async () => {
  const results = await play(async player => {
    await player.pushOff();
    await player.keyDown({ key: "w", code: "KeyW" });
    const held = player.pressed();
    await player.wait(2000);
    await player.keyDown({ key: "Alt", code: "AltLeft", altKey: true });
    await player.keyUp({ key: "∑", code: "KeyW", altKey: true });
    await player.wait(1500);
    const before = player.metersLeft();
    await player.wait(2000);
    return { held, letGo: player.pressed(), meters: before - player.metersLeft() };
  }, [{}]);
  assert.deepEqual(results, [{ held: ["Hurry"], letGo: [], meters: 8 }]);
});

const holds = [
  { key: "w", code: "KeyW", button: "Hurry" },
  { key: "s", code: "KeyS", button: "Wait" },
  { key: "w", code: "KeyZ", button: "Hurry" },
  { key: "ArrowUp", code: "ArrowUp", button: "Hurry" },
  { key: "ArrowUp", code: "Numpad8", button: "Hurry" },
  { key: "ArrowDown", code: "ArrowDown", button: "Wait" },
  { key: " ", code: "Space", button: "Wait" },
];

const modifiers = [
  { key: "Shift", code: "ShiftLeft", shiftKey: true },
  { key: "Control", code: "ControlLeft", ctrlKey: true },
  { key: "Alt", code: "AltRight", altKey: true },
  { key: "Meta", code: "MetaLeft", metaKey: true },
  { key: "CapsLock", code: "CapsLock" },
];

test("a hold lasts until its own key comes up, whatever is down or it types by then", async () => {
  const cases = holds.flatMap(hold => modifiers.flatMap(modifier =>
    [hold.key, hold.key.toUpperCase(), "ß", "Dead", "s"].map(upAs => ({ hold, modifier, upAs }))));
  const [faults] = await play(async (player, cases) => {
    await player.pushOff();
    const faults = [];
    for (const { hold, modifier, upAs } of cases) {
      (await player.find("Wait")).focus();
      await player.keyDown(hold);
      await player.keyUp({ key: hold.key, code: "KeyX" });
      if (player.pressed().join() !== hold.button) faults.push(`${hold.code} let go too soon`);
      await player.keyDown({ ...hold, repeat: true });
      await player.keyDown(modifier);
      await player.keyUp({ ...modifier, key: upAs, code: hold.code });
      if (player.pressed().length > 0) faults.push(`${hold.code} stuck as ${upAs}`);
      await player.keyUp({ key: modifier.key, code: modifier.code });
      await player.keyUp(hold);
    }

    return [...new Set(faults)];
  }, [cases]);
  assert.deepEqual(faults, []);
});

// A Mac doesn't tell the page about a key that's let go while ⌘ is down.
test("a key that's let go under ⌘ doesn't stick, and a pointer's hold outlasts ⌘", async () => {
  const [pressed] = await play(async (player, holds) => {
    const tapCommand = async () => {
      await player.keyDown({ key: "Meta", code: "MetaLeft", metaKey: true });
      await player.keyUp({ key: "Meta", code: "MetaLeft" });
      return player.pressed();
    };

    await player.pushOff();
    const button = await player.find("Wait");
    button.focus();
    for (const hold of holds) await player.keyDown(hold);
    const afterKeys = await tapCommand();
    button.dispatchEvent(new PointerEvent("pointerdown", { bubbles: true }));
    return { afterKeys, afterPointer: await tapCommand() };
  }, [holds]);
  assert.deepEqual(pressed, { afterKeys: [], afterPointer: ["Wait"] });
});
