#!/usr/bin/env node
// Paddles the longest reach that there can be, flood 67's fifth, as slowly as it can be paddled,
// and looks at the end of a run.
import assert from "node:assert/strict";
import { test } from "node:test";
import { play } from "./studio/studio.mjs";

test("waiting all the way down the longest reach meets one crest, and ends the run", async () => {
  const [end] = await play(creepToTheEnd, [{}], { river: "flood=67" });
  assert.deepEqual(end, {
    jetty: ["You have 5 pots, and 3:39 to paddle 728 m."],
    atTheCrest: ["Time's up. The crest sweeps a pot away."],
    heading: ["Out of honey"],
    crests: 1,
    messages: 80,
    saved: { best: { reaches: 4, pots: 0, seconds: 480 } },
    alerts: [],
  });
});

async function creepToTheEnd(player) {
  player.removeWebAudio();
  const landings = Array(4).fill({ pots: 5, seconds: 120 });
  const kept = { flood: 67, pots: 5, landings, has_met_crest: false };
  localStorage.setItem("flood", JSON.stringify({ kept }));

  await player.find("Push off");
  const jetty = player.texts(".advice");
  await player.pushOff();
  await player.click("Wait");
  await player.wait(219_500);
  const atTheCrest = player.texts(".notice span");
  while (!document.querySelector(".map")) await player.wait(5000);
  return {
    jetty,
    atTheCrest,
    heading: player.texts("h1"),
    crests: player.texts(".map .crest").length,
    messages: player.texts(".message").length,
    saved: JSON.parse(localStorage.getItem("flood")),
    alerts: player.texts("[role=alert]").filter(Boolean),
  };
}

test("the line under Out of honey is ink on paper, which no palm shows through", async () => {
  const [colors] = await play(readTheEnding, [{}], { river: "flood=7", isStyled: true });
  assert.deepEqual(colors, { ink: "rgb(44, 33, 25)", paper: "rgb(250, 243, 227)" });
});

async function readTheEnding(player) {
  const kept = { flood: 7, pots: 0, landings: [], has_met_crest: false };
  localStorage.setItem("flood", JSON.stringify({ kept }));
  await player.find("A new flood");
  await player.settle();
  const line = document.querySelector(".summary");
  return {
    ink: getComputedStyle(line).color,
    paper: getComputedStyle(line.parentElement).backgroundColor,
  };
}
