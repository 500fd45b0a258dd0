// Picks the drumbeats and the lookouts' calls out of a recording. It knows their pitches, and
// nothing else of the game.
import assert from "node:assert/strict";
import { sampleRate } from "./recorder.mjs";

const stepMs = 4;
const windowMs = 24;
const attackSteps = 60 / stepMs;
const shortestGapSteps = 100 / stepMs;

// The farthest drum makes its pitch rise by about 0.045, and the river and the echoes by 0.01.
const faintestRise = 0.025;

// A call has to be four times as plain as the faintest beat, and to have the bell's overtone.
const faintestCall = 4 * faintestRise;

// Each beat has a time, a tone of "L" or "H", a strength, and the side where it's louder.
export function beatsIn({ left, right }) {
  const both = left.map((sample, n) => sample + right[n]);
  const low = rises(both, 174), high = rises(both, 348);
  const either = low.map((rise, step) => Math.max(rise, high[step]));
  return peaks(either, faintestRise).map(step => {
    const atMs = step * stepMs;
    const side = level(left, atMs, atMs + 60) > level(right, atMs, atMs + 60) ? "left" : "right";
    return { atMs, tone: low[step] > high[step] ? "L" : "H", strength: either[step], side };
  });
}

// Each call has a time and a strength. `noise` is the most that anything else rises at its pitch.
export function callsIn({ left, right }) {
  const both = left.map((sample, n) => sample + right[n]);
  const note = rises(both, 1480), overtone = rises(both, 4085);
  const steps = peaks(note, faintestCall).filter(step => overtone[step] > note[step] / 5);
  const isApart = step => steps.every(call => Math.abs(step - call) > shortestGapSteps);
  const noise = Math.max(...note.filter((_, step) => isApart(step)));
  return { calls: steps.map(step => ({ atMs: step * stepMs, strength: note[step] })), noise };
}

export function assertCallsAt(calls, timesMs) {
  assert.equal(calls.length, timesMs.length);
  assert.deepEqual(calls.filter((call, n) => Math.abs(call.atMs - timesMs[n]) > 20), []);
}

function peaks(rises, faintest) {
  return rises.flatMap((rise, step) => {
    const nearby = rises.slice(Math.max(0, step - shortestGapSteps), step + shortestGapSteps);
    return rise < faintest || rise < Math.max(...nearby) ? [] : [step];
  });
}

export function level(samples, fromMs, toMs) {
  return Math.sqrt(mean(between(samples, fromMs, toMs).map(sample => sample * sample)));
}

// At each step, how much more of a pitch there is just after than just before.
function rises(samples, hertz) {
  const steps = Math.floor(((1000 * samples.length) / sampleRate - windowMs) / stepMs);
  const strengths = Array.from({ length: steps }, (_, step) =>
    strengthOf(between(samples, step * stepMs, step * stepMs + windowMs), hertz));
  const from = step => mean(strengths.slice(step, step + attackSteps));
  return strengths.map((_, step) => (step < attackSteps ? 0 : from(step) - from(step - attackSteps)));
}

function strengthOf(samples, hertz) {
  let sine = 0, cosine = 0;
  samples.forEach((sample, n) => {
    const tapered = sample * (1 - Math.cos((2 * Math.PI * n) / samples.length));
    const angle = (2 * Math.PI * hertz * n) / sampleRate;
    sine += tapered * Math.sin(angle);
    cosine += tapered * Math.cos(angle);
  });

  return (2 * Math.hypot(sine, cosine)) / samples.length;
}

function between(samples, fromMs, toMs) {
  return samples.subarray((fromMs * sampleRate) / 1000, (toMs * sampleRate) / 1000);
}

function mean(numbers) {
  return numbers.reduce((sum, number) => sum + number, 0) / numbers.length;
}
