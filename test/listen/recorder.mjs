// Records the built page. It touches any buttons that it's told to, or else pushes off and gives
// the page frames of chosen lengths, and returns what Web Audio made of that.
import { play } from "../studio/studio.mjs";

export const sampleRate = 48000;

export async function record({ river, ...options }) {
  const usual = { touches: [], frameLengths: [], stalls: [0], paddlingMs: 0 };
  const [bytes] = await play(scene, [{ ...usual, ...options, sampleRate }], { river });
  const samples = new Float32Array(bytes);
  return { left: samples.slice(0, samples.length / 2), right: samples.slice(samples.length / 2) };
}

async function scene(player, options) {
  const { touches, frameLengths, stalls, paddlingMs, sampleRate } = options;
  const { isHurrying, isBellMuted } = options;
  const pausedMs = 3000;

  // No other sound is the same length as the bell.
  const { start } = AudioBufferSourceNode.prototype;
  AudioBufferSourceNode.prototype.start = function (...times) {
    if (!isBellMuted || this.buffer.duration !== 0.75) start.apply(this, times);
  };

  let context;
  let isSoundAllowed = false;

  // It starts suspended, as on a phone, and its clock stands still until the page resumes it. That
  // works only after a click, or once a finger has been lifted.
  window.AudioContext = class extends OfflineAudioContext {
    #madeAtMs = player.nowMs;
    #lostMs = null;

    constructor() {
      super(2, ((paddlingMs + pausedMs) * sampleRate) / 1000, sampleRate);
      context = this;
    }

    get state() { return this.#lostMs === null ? "suspended" : "running"; }

    get currentTime() {
      return (this.#lostMs === null ? this.#madeAtMs : player.nowMs - this.#lostMs) / 1000;
    }

    async resume() { if (isSoundAllowed) this.#lostMs ??= player.nowMs - this.#madeAtMs; }
  };

  // A touch comes half a second after the one before, and lasts 60 ms.
  const touch = async label => {
    const button = await player.find(label);
    const finger = { bubbles: true, pointerType: "touch", detail: 1 };
    const send = type => button.dispatchEvent(new PointerEvent(type, finger));
    await player.frame(440);
    send("pointerdown");
    await player.frame(60);
    isSoundAllowed = true;
    send("pointerup");
    send("click");
    await player.frame(0);
  };

  const paddle = async () => {
    await player.find("Push off");
    isSoundAllowed = true;
    await player.pushOff();
    if (isHurrying) await player.keyDown({ key: "ArrowUp", code: "ArrowUp" });
    for (let n = 0; player.nowMs < paddlingMs; n++) {
      await player.frame(frameLengths[n % frameLengths.length], stalls[n % stalls.length]);
    }

    await player.click("Pause");
  };

  for (const label of touches) await touch(label);
  if (touches.length === 0) await paddle();
  if (!context) throw new Error("the page never set up its sound");
  if (context.state !== "running") throw new Error("the page left its sound suspended");
  const sound = await context.startRendering();
  return new Blob([sound.getChannelData(0), sound.getChannelData(1)]);
}
