#!/usr/bin/env node
// Plays the built page in a browser that won't save, and looks for anything at all, the page's own
// or not, that lies over a button or a caption.
import assert from "node:assert/strict";
import { test } from "node:test";
import { play } from "./studio/studio.mjs";

const sizes = [[320, 460], [320, 481], [390, 780], [568, 280], [844, 340], [1280, 800]];
const apology = "Your changes couldn't be saved on this device.";

for (const river of ["flood=7", "leg=dusk&river=3"]) {
  test(`on ${river}, nothing covers a button or a caption, and the pause tells of a save`, async () => {
    const cases = ["working", "full", "blocked"].map(storage => ({ storage, sizes }));
    const results = await play(paddleAndLook, cases, { river, isStyled: true });
    assert.deepEqual(results, cases.map(({ storage }) => ({
      faults: [],
      alerts: storage === "working" ? [] : [apology],
    })));
  });
}

async function paddleAndLook(player, { storage, sizes }) {
  player.removeWebAudio();
  const refuse = name => () => { throw new DOMException("refused", name); };
  if (storage === "full") Storage.prototype.setItem = refuse("QuotaExceededError");
  if (storage === "blocked") {
    for (const area of ["localStorage", "sessionStorage"]) {
      Object.defineProperty(window, area, { get: refuse("SecurityError") });
    }
  }

  // This lets elementsFromPoint find everything, even what a finger would pass through.
  const sheet = new CSSStyleSheet();
  sheet.replaceSync("* { pointer-events: auto !important }");
  document.adoptedStyleSheets = [sheet];

  const isPainted = element => getComputedStyle(element).backgroundColor !== "rgba(0, 0, 0, 0)"
    || [...element.childNodes].some(node => node.nodeType === Node.TEXT_NODE && node.data.trim());

  const faults = new Set();
  const lookOver = selector => {
    for (const part of document.querySelectorAll(selector)) {
      const name = `${part.textContent} at ${innerWidth} by ${innerHeight}`;
      const range = new Range();
      range.selectNodeContents(part);
      const box = (part.matches("button") ? part : range).getBoundingClientRect();
      for (const [across, down] of [[.5, .5], [.5, .1], [.5, .9], [.1, .5], [.9, .5]]) {
        const pile = document.elementsFromPoint(box.x + across * box.width, box.y + down * box.height);
        const over = pile.slice(0, pile.indexOf(part)).filter(it => !part.contains(it));
        if (!pile.includes(part)) faults.add(`${name} is out of sight`);
        else if (over.some(isPainted)) faults.add(`${name} is covered`);
      }
    }
  };

  const lookAtEachSize = async selector => {
    for (const size of sizes) {
      await player.resize(...size);
      lookOver(selector);
    }
  };

  await player.click("Captions");
  await player.pushOff();

  // It's at its most crowded with a caption, and the notice of a bump.
  const isCrowded = () => document.querySelector(".age") && document.querySelector(".notice span");
  await player.wait(4000);
  while (!isCrowded()) await player.wait(250);
  await lookAtEachSize("button, .in-the-air > span, .words > span, .age");

  await player.click("Pause");
  await lookAtEachSize("dialog button, dialog p");
  return { faults: [...faults], alerts: player.texts("[role=alert]").filter(Boolean) };
}
