// Runs in the browser before the page's own script. It touches any buttons that it's told to, or
// else pushes off and gives the page frames of chosen lengths, and posts back what Web Audio made
// of that. The clock is its own, so a slow machine hears the same drumming as a fast one.
{
  const query = new URLSearchParams(location.search);
  const touches = query.getAll("touch");
  const frameLengths = query.get("frames").split(",").map(Number);
  const stalls = query.get("stalls").split(",").map(Number);
  const paddlingMs = Number(query.get("paddling"));
  const pausedMs = 3000;
  const sampleRate = Number(query.get("rate"));

  let nowMs = 0;
  let context;
  let isSoundAllowed = false;

  // It starts suspended, as on a phone, and its clock stands still until the page resumes it. That
  // works only after a click, or once a finger has been lifted.
  window.AudioContext = class extends OfflineAudioContext {
    #madeAtMs = nowMs;
    #lostMs = null;

    constructor() {
      super(2, ((paddlingMs + pausedMs) * sampleRate) / 1000, sampleRate);
      context = this;
    }

    get state() { return this.#lostMs === null ? "suspended" : "running"; }

    get currentTime() {
      return (this.#lostMs === null ? this.#madeAtMs : nowMs - this.#lostMs) / 1000;
    }

    async resume() { if (isSoundAllowed) this.#lostMs ??= nowMs - this.#madeAtMs; }
  };

  const waiting = new Map();
  let requests = 0;
  window.cancelAnimationFrame = request => waiting.delete(request);
  window.requestAnimationFrame = callback => {
    waiting.set(++requests, callback);
    return requests;
  };

  // A frame is stamped when it falls due. If the browser is busy, the page hears of it only later.
  const frame = async (ms, stallMs = 0) => {
    const stamp = nowMs + ms;
    nowMs = stamp + stallMs;
    const callbacks = [...waiting.values()];
    waiting.clear();
    for (const callback of callbacks) callback(stamp);
    await new Promise(resolve => setTimeout(resolve));
  };

  const find = async label => {
    const button = () =>
      [...document.querySelectorAll("button")].find(it => it.textContent.startsWith(label));
    while (!button()) await frame(0);
    return button();
  };

  const click = async label => {
    const button = await find(label);
    isSoundAllowed = true;
    button.click();
    await frame(0);
  };

  // A touch comes half a second after the one before, and lasts 60 ms.
  const touch = async label => {
    const button = await find(label);
    const finger = { bubbles: true, pointerType: "touch", detail: 1 };
    const send = type => button.dispatchEvent(new PointerEvent(type, finger));
    await frame(440);
    send("pointerdown");
    await frame(60);
    isSoundAllowed = true;
    send("pointerup");
    send("click");
    await frame(0);
  };

  const paddle = async () => {
    await click("Push off");
    await frame(0);
    for (let n = 0; nowMs < paddlingMs; n++) {
      await frame(frameLengths[n % frameLengths.length], stalls[n % stalls.length]);
    }

    await click("Pause");
  };

  const record = async () => {
    for (const label of touches) await touch(label);
    if (touches.length === 0) await paddle();
    if (!context) throw new Error("the page never set up its sound");
    if (context.state !== "running") throw new Error("the page left its sound suspended");
    const sound = await context.startRendering();
    return new Blob([sound.getChannelData(0), sound.getChannelData(1)]);
  };

  record().then(
    body => fetch("/recording", { method: "POST", body }),
    error => fetch("/failure", { method: "POST", body: String(error) }),
  );
}
