#!/usr/bin/env node
// Looks at the built page's pixels with forced colors, as a high-contrast theme gives.
import assert from "node:assert/strict";
import { test } from "node:test";
import { play } from "./studio/studio.mjs";

const themes = ["dark", "light"];
const phrases = ["HLH", "LL", "HH", "LHL", "HLLH", "LHHH", "LHHL", "HLLL"];

async function assertSeen(river, scene, wanted) {
  assert.deepEqual(await play(scene, themes, { river, isStyled: true }), themes.map(() => wanted));
}

test("a jetty shows the beats of all eight phrases, and those that are tapped out", async () => {
  await assertSeen("flood=7", async (player, theme) => {
    delete window.AudioContext;
    await player.forceColors(theme);
    await player.find("Push off");
    await player.resize(1280, 800);
    for (const key of "jfjff") await player.keyDown({ key });
    return player.readBeats(".beats");
  }, [...phrases, "HLHLL"]);
});
