#!/usr/bin/env node
// Lands after the longest trip, in which the paddler waits all the way down the night's river. Its
// table is too long for all the rows to be drawn at once.
import assert from "node:assert/strict";
import { test } from "node:test";
import { play } from "./studio/studio.mjs";

test("in a long table, any chosen row comes into view, and the page stays still", async () => {
  const options = { river: "leg=night&river=5", isStyled: true };
  assert.deepEqual(await play(chooseFarAndNear, [{}], options), [{ messages: 145, faults: [] }]);
});

async function chooseFarAndNear(player) {
  player.removeWebAudio();
  await player.pushOff();
  await player.click("Wait");
  while (!document.querySelector(".map")) await player.wait(5000);

  const faults = [];
  let pageTop = 0;
  const check = async name => {
    await player.settle();
    const boxOf = selector => document.querySelector(selector)?.getBoundingClientRect();
    const row = boxOf("tbody tr:has([aria-current])");
    const [top, bottom] = [boxOf(".messages th").bottom, boxOf(".messages").bottom];
    const isInView = row && row.top >= top - 1 && row.bottom <= bottom + 1;
    if (!isInView) faults.push(`${name} is out of sight`);
    if (scrollY !== pageTop) faults.push(`${name} scrolled the page`);
  };

  await check("the first choice");
  const marks = document.querySelectorAll(".message");
  let number = 0;
  for (const step of [144, -1, -7, -136, 70, 1, 1, 9, 25, -12, -60, 18, 18, 18, -30, 70]) {
    number += step;
    marks[number].dispatchEvent(new MouseEvent("click", { bubbles: true }));
    await check(`message ${number + 1}`);
  }

  // Only a heading that's in the window can be clicked.
  document.querySelector(".messages").scrollIntoView();
  pageTop = scrollY;
  for (const heading of ["Age", "Age", "Message"]) {
    await player.click(heading);
    await check(`the row sorted by ${heading}`);
  }

  return { messages: marks.length, faults };
}
