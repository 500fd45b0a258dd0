#!/usr/bin/env node
// Looks at the built page's pixels with forced colors, as a high-contrast theme gives.
import assert from "node:assert/strict";
import { test } from "node:test";
import { addPixelReading } from "./contrast/pixels.mjs";
import { play } from "./studio/studio.mjs";

const themes = ["dark", "light"];
const phrases = ["HLH", "LL", "HH", "LHL", "HLLH", "LHHH", "LHHL", "HLLL"];

async function assertSeen(river, scene, wanted) {
  const seen = await play(scene, themes, { river, isStyled: true, prepare: addPixelReading });
  assert.deepEqual(seen, themes.map(() => wanted));
}

test("a jetty shows the beats of all eight phrases, and those that are tapped out", async () => {
  await assertSeen("flood=7", async (player, theme) => {
    player.removeWebAudio();
    await player.forceColors(theme);
    await player.find("Push off");
    await player.resize(1280, 800);
    for (const key of "jfjff") await player.keyDown({ key });
    return player.readBeats(".beats");
  }, [...phrases, "HLHLL"]);
});

test("the ear test shows its beats", async () => {
  await assertSeen("leg=dawn&river=0", async (player, theme) => {
    player.removeWebAudio();
    await player.forceColors(theme);
    await player.click("Captions");
    await player.resize(1280, 800);
    await player.click("Drum me a message");
    const [drawn] = await player.readBeats(".quiz .beats");
    const label = document.querySelector(".quiz .beats").ariaLabel;
    return drawn === label.split(" ").map(beat => beat[0].toUpperCase()).join("");
  }, true);
});

for (const river of ["flood=7", "leg=night&river=0"]) {
  test(`on ${river}, the reminder's and the captions' beats stand out from the fog`, async () => {
    await assertSeen(river, async (player, theme) => {
      player.removeWebAudio();
      await player.forceColors(theme);
      await player.click("Captions");
      await player.resize(1280, 800);
      await player.pushOff();
      const readOnce = async (selector, beatCount) => {
        const count = () => document.querySelectorAll(`${selector} .beats i`).length;
        while (count() !== beatCount) await player.wait(100);
        return player.readBeats(`${selector} .beats`);
      };

      return {
        reminder: await player.readBeats(".reminder .beats"),
        close: await readOnce(".in-the-air:not(:has(.faint))", 3),
        arrived: await readOnce(".words", 3),
        far: await readOnce(".in-the-air:has(.faint)", 2),
      };
    }, { reminder: phrases, close: ["LHL"], arrived: ["LHL"], far: ["~~"] });
  });
}

test("a landing shows the chosen message's beats and row, and its key matches its map", async () => {
  await assertSeen("leg=dawn&river=0", lookAtLanding, { beats: ["HLHHH"], faults: [] });
});

async function lookAtLanding(player, theme) {
  player.removeWebAudio();
  await player.forceColors(theme);
  await player.pushOff();
  await player.resize(1280, 800);
  await player.wait(5500);
  await player.keyDown({ key: "ArrowRight" });
  while (!document.querySelector(".map")) await player.wait(5000);

  const beats = await player.readBeats(".beats");
  const colorAt = await player.photograph();
  const boxOf = selector => document.querySelector(selector).getBoundingClientRect();
  const styleOf = selector => getComputedStyle(document.querySelector(selector));
  const faults = [];

  // Each entry has the mark that it stands for, the part of that to compare, and how far in from
  // the entry's left edge that's drawn.
  const key = [
    [".key-route", ".route", "stroke", 5],
    [".key-stretch.news-good", ".news-good .stretch", "stroke", 5],
    [".key-stretch.news-stale", ".news-stale .stretch", "stroke", 5],
    [".key-stretch.news-late", ".news-late .stretch", "stroke", 5],
    [".key-hops", ".hops", "stroke", 2],
    [".key-seen", ".seen", "stroke", 2],
    [".key-seen", ".seen", "fill", 6.5],
    [".key-heard", ".heard", "fill", 6.5],
  ];
  const keyed = new Set(key.map(([entry]) => document.querySelector(entry)));
  if (keyed.size !== player.texts(".legend li").length) faults.push("an entry isn't compared");

  const rgb = color => color.match(/\d+/g).map(Number);
  const land = rgb(styleOf(".map svg").backgroundColor);
  const isNear = (one, other) => one.every((it, n) => Math.abs(it - other[n]) <= 16);
  for (const [entry, mark, part, inset] of key) {
    const { opacity, [part]: paint } = styleOf(`.map ${mark}`);
    const onMap = rgb(paint).map((it, n) => opacity * it + (1 - opacity) * land[n]);
    const { x, y, height } = boxOf(entry);
    const middle = y + height / 2;
    if (!isNear(colorAt(x + inset, middle), onMap)) faults.push(`${entry} has the wrong ${part}`);
    if (!isNear(colorAt(x - 2, middle), land)) faults.push(`${entry} isn't on the map's ground`);
  }

  // The color that's behind a cell's words is the commonest one among them.
  const inkAndPaper = cell => {
    const range = new Range();
    range.selectNodeContents(cell);
    const { left, right, top, bottom } = range.getBoundingClientRect();
    const colors = [];
    for (let x = left + 1; x < right - 1; x++) {
      for (let y = top + 2; y < bottom - 2; y++) colors.push(colorAt(x, y));
    }

    const [[paper]] = [...Map.groupBy(colors, String).values()].sort((a, b) => b.length - a.length);
    return { paper, contrast: Math.max(...colors.map(ink => player.contrast(ink, paper))) };
  };

  const unchosen = inkAndPaper(document.querySelector("tbody tr:has(.row-link) td"));
  for (const cell of document.querySelectorAll("tr:has([aria-current]) td")) {
    const { paper, contrast } = inkAndPaper(cell);
    if (contrast < 4.5) faults.push(`${cell.textContent} can't be read`);
    if (player.contrast(paper, unchosen.paper) < 3) faults.push(`${cell.textContent} isn't marked`);
  }

  return { beats, faults };
}
