#!/usr/bin/env node
// Plays the built page with keyboards that a page test doesn't have. A key event's `key` is what it
// types, and its `code` is its place, named for what's there on a US keyboard.
import assert from "node:assert/strict";
import { test } from "node:test";
import { play } from "./studio/studio.mjs";

test("W ends its hold when it comes up as ∑, with a Mac's Option key down", async () => {
  const results = await play(async player => {
    await player.pushOff();
    await player.keyDown({ key: "w", code: "KeyW" });
    const held = player.pressed();
    await player.wait(2000);
    await player.keyDown({ key: "Alt", code: "AltLeft", altKey: true });
    await player.keyUp({ key: "∑", code: "KeyW", altKey: true });
    await player.wait(1500);
    const before = player.metersLeft();
    await player.wait(2000);
    return { held, letGo: player.pressed(), meters: before - player.metersLeft() };
  }, [{}]);
  assert.deepEqual(results, [{ held: ["Hurry"], letGo: [], meters: 8 }]);
});

const holds = [
  { key: "w", code: "KeyW", button: "Hurry" },
  { key: "s", code: "KeyS", button: "Wait" },
  { key: "w", code: "KeyZ", button: "Hurry" },
  { key: "ArrowUp", code: "ArrowUp", button: "Hurry" },
  { key: "ArrowUp", code: "Numpad8", button: "Hurry" },
  { key: "ArrowDown", code: "ArrowDown", button: "Wait" },
  { key: " ", code: "Space", button: "Wait" },
];

const modifiers = [
  { key: "Shift", code: "ShiftLeft", shiftKey: true },
  { key: "Control", code: "ControlLeft", ctrlKey: true },
  { key: "Alt", code: "AltRight", altKey: true },
  { key: "Meta", code: "MetaLeft", metaKey: true },
  { key: "CapsLock", code: "CapsLock" },
];

test("a hold lasts until its own key comes up, whatever is down or it types by then", async () => {
  const cases = holds.flatMap(hold => modifiers.flatMap(modifier =>
    [hold.key, hold.key.toUpperCase(), "ß", "Dead", "s"].map(upAs => ({ hold, modifier, upAs }))));
  const [faults] = await play(async (player, cases) => {
    await player.pushOff();
    const faults = [];
    for (const { hold, modifier, upAs } of cases) {
      (await player.find("Wait")).focus();
      await player.keyDown(hold);
      await player.keyUp({ key: hold.key, code: "KeyX" });
      if (player.pressed().join() !== hold.button) faults.push(`${hold.code} let go too soon`);
      await player.keyDown({ ...hold, repeat: true });
      await player.keyDown(modifier);
      await player.keyUp({ ...modifier, key: upAs, code: hold.code });
      if (player.pressed().length > 0) faults.push(`${hold.code} stuck as ${upAs}`);
      await player.keyUp({ key: modifier.key, code: modifier.code });
      await player.keyUp(hold);
    }

    return [...new Set(faults)];
  }, [cases]);
  assert.deepEqual(faults, []);
});

// A Mac doesn't tell the page about a key that's let go while ⌘ is down.
test("a key that's let go under ⌘ doesn't stick, and a pointer's hold outlasts ⌘", async () => {
  const [pressed] = await play(async (player, holds) => {
    const tapCommand = async () => {
      await player.keyDown({ key: "Meta", code: "MetaLeft", metaKey: true });
      await player.keyUp({ key: "Meta", code: "MetaLeft" });
      return player.pressed();
    };

    await player.pushOff();
    const button = await player.find("Wait");
    button.focus();
    for (const hold of holds) await player.keyDown(hold);
    const afterKeys = await tapCommand();
    button.dispatchEvent(new PointerEvent("pointerdown", { bubbles: true }));
    return { afterKeys, afterPointer: await tapCommand() };
  }, [holds]);
  assert.deepEqual(pressed, { afterKeys: [], afterPointer: ["Wait"] });
});

// Screen readers differ in whether they imitate a press, and in the count that their click has.
test("a bare click is a switch, and one that ends a press is only a hold", async () => {
  const cases =
    [0, 1].flatMap(detail => [null, "Hurry", "Left"].map(pressOn => ({ detail, pressOn })));
  const results = await play(async (player, { detail, pressOn }) => {
    const send = async (label, type) => {
      (await player.find(label)).dispatchEvent(new PointerEvent(type, { bubbles: true, detail }));
    };

    await player.pushOff();
    const pressed = [];
    for (const _ of [1, 2]) {
      if (pressOn) for (const type of ["pointerdown", "pointerup"]) await send(pressOn, type);
      await send("Hurry", "click");
      await player.frame(0);
      pressed.push(player.pressed().join());
    }

    return pressed;
  }, cases);
  assert.deepEqual(results, cases.map(({ pressOn }) => (pressOn ? ["", ""] : ["Hurry", ""])));
});

const onRiver = {
  ArrowLeft: "left", ArrowRight: "right", ArrowUp: "Hurry", ArrowDown: "Wait", " ": "Wait",
  a: "left", d: "right", w: "Hurry", s: "Wait", p: "pause", c: "captions",
};
const atJetty = { f: "low", j: "high", c: "captions" };

const letters = [..."abcdefghijklmnopqrstuvwxyz"];
const usKeys = [
  ...letters.map(key => ({ key, code: `Key${key.toUpperCase()}` })),
  ...["Left", "Right", "Up", "Down"].map(way => ({ key: `Arrow${way}`, code: `Arrow${way}` })),
  { key: " ", code: "Space" },
];

const inCapitals = press =>
  ({ ...press, key: press.key.length === 1 ? press.key.toUpperCase() : press.key });
const withShift = press => ({ ...inCapitals(press), shiftKey: true });

test("each key does the same with Shift or Caps Lock as without", async () => {
  await assertEffects(usKeys.flatMap(press =>
    [press, withShift(press), inCapitals(press), { ...press, shiftKey: true }]
      .map(it => ({ press: it, countsAs: press.key }))));
});

test("a press with Ctrl, Alt or Meta does nothing, and is left to the browser", async () => {
  const gameKeys = usKeys.filter(press => press.key in onRiver || press.key in atJetty);
  const presses = gameKeys.flatMap(press => [press, withShift(press)]);
  await assertEffects(["ctrlKey", "altKey", "metaKey"].flatMap(modifier =>
    presses.map(press => ({ press: { ...press, [modifier]: true } }))));
});

test("ф and ц act as the A and W in their places, and a French a and q as themselves", async () => {
  await assertEffects([
    { press: { key: "ф", code: "KeyA" }, countsAs: "a" },
    { press: { key: "ц", code: "KeyW" }, countsAs: "w" },
    { press: { key: "a", code: "KeyQ" }, countsAs: "a" },
    { press: { key: "q", code: "KeyA" }, countsAs: "q" },
  ]);
});

// Each layout has what its keys type, in the order of `places`, and then the letters that they
// count as, with a dash for none. A ^ is a dead key.
const places =
  [..."QWERTYUIOPASDFGHJKL;ZXCVBNM"].map(it => (it === ";" ? "Semicolon" : `Key${it}`));
const layouts = {
  Russian: ["йцукенгшщзфывапролджячсмить", "qwertyuiopasdfghjkl-zxcvbnm"],
  Greek: [";ςερτυθιοπασδφγηξκλ^ζχψωβνμ", "qwertyuiopasdfghjkl-zxcvbnm"],
  French: ["azertyuiopqsdfghjklmwxcvbn,", "azertyuiopqsdfghjklmwxcvbnm"],
  Dvorak: ["',.pyfgcrlaoeuidhtns;qjkxbm", "qwepyfgcrlaoeuidhtnszqjkxbm"],
  Bépo: ["béopè^vdljauie,ctsrnàyx.k'q", "bwoptyvdljauiegctsrnzyxvknq"],
  "one of dead keys": ["^".repeat(27), "qwertyuiopasdfghjkl-zxcvbnm"],
};

test("on any layout, a key is the A to Z that it types, or else its place's letter", async () => {
  await assertEffects(Object.values(layouts).flatMap(([typed, counted]) =>
    places.flatMap((code, n) => {
      const press = { key: typed[n] === "^" ? "Dead" : typed[n], code };
      return [press, withShift(press)].map(it => ({ press: it, countsAs: counted[n] }));
    })));
});

async function assertEffects(cases) {
  const [effects] = await play(tryEachKey, [cases.map(it => it.press)]);
  const faults = cases.flatMap(({ press, countsAs }, n) => {
    const wanted = { jetty: atJetty[countsAs] ?? "", river: onRiver[countsAs] ?? "" };
    return Object.keys(wanted).filter(place => effects[n][place] !== wanted[place])
      .map(place => `${JSON.stringify(press)} gave "${effects[n][place]}" at the ${place}`);
  });
  assert.deepEqual(faults, []);
}

// Says all that each press does, at the jetty and then on the river, with the focus on Wait.
async function tryEachKey(player, presses) {
  player.removeWebAudio();
  const drumming = () => document.querySelector(".heard .beats")?.ariaLabel ?? "";
  const captions = () => document.querySelector("[aria-label=Captions]").ariaPressed;

  // The middle lane is two strokes from each bank, so this finds any stroke that was made.
  const strokeMade = async () => {
    for (const effect of ["two left", "left", "", "right"]) {
      await player.keyDown({ key: "ArrowLeft", code: "ArrowLeft" });
      if (player.texts(".notice span")[0]?.includes("reeds")) return effect;
    }

    return "two right";
  };

  const effectOf = async (press, otherEffects) => {
    const captionsBefore = captions();
    const isLeftAlone = await player.keyDown(press);
    const effects = [captions() !== captionsBefore && "captions", ...await otherEffects()];
    await player.keyUp(press);
    return effects.filter(Boolean).join() || (isLeftAlone ? "" : "taken from the browser");
  };

  const results = [];
  for (const press of presses) {
    await player.find("Push off");
    const [before, mark] = [drumming(), document.querySelector(".drum i")];
    const jetty = await effectOf(press, () => {
      const isNew = drumming() !== before || document.querySelector(".drum i") !== mark;
      return [isNew && drumming().split(" ").at(-1)];
    });

    await player.pushOff();
    (await player.find("Wait")).focus();
    const river = await effectOf(press, async () =>
      document.querySelector("dialog") ? ["pause"] : [...player.pressed(), await strokeMade()]);
    if (!document.querySelector("dialog")) await player.click("Pause");
    await player.click("Back to the jetty");
    results.push({ jetty, river });
  }

  return results;
}
