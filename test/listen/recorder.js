// Runs in the browser before the page's own script. It pushes off, gives the page frames of chosen
// lengths, and posts back what Web Audio made of that. The clock is its own, so a slow machine hears
// the same drumming as a fast one.
{
  const query = new URLSearchParams(location.search);
  const frameLengths = query.get("frames").split(",").map(Number);
  const stalls = query.get("stalls").split(",").map(Number);
  const paddlingMs = Number(query.get("paddling"));
  const pausedMs = 3000;
  const sampleRate = Number(query.get("rate"));

  let nowMs = 0;
  let context;

  // It starts suspended, as on a phone, and its clock stands still until the page resumes it.
  window.AudioContext = class extends OfflineAudioContext {
    #isRunning = false;

    constructor() {
      super(2, ((paddlingMs + pausedMs) * sampleRate) / 1000, sampleRate);
      context = this;
    }

    get state() { return this.#isRunning ? "running" : "suspended"; }
    get currentTime() { return this.#isRunning ? nowMs / 1000 : 0; }
    async resume() { this.#isRunning = true; }
  };

  const waiting = new Map();
  let requests = 0;
  window.cancelAnimationFrame = request => waiting.delete(request);
  window.requestAnimationFrame = callback => {
    waiting.set(++requests, callback);
    return requests;
  };

  // A frame is stamped when it falls due. If the browser is busy, the page hears of it only later.
  const frame = async (ms, stallMs = 0) => {
    const stamp = nowMs + ms;
    nowMs = stamp + stallMs;
    const callbacks = [...waiting.values()];
    waiting.clear();
    for (const callback of callbacks) callback(stamp);
    await new Promise(resolve => setTimeout(resolve));
  };

  const click = async label => {
    const button = () =>
      [...document.querySelectorAll("button")].find(it => it.textContent === label);
    while (!button()) await frame(0);
    button().click();
    await frame(0);
  };

  const record = async () => {
    await click("Push off");
    await frame(0);
    for (let n = 0; nowMs < paddlingMs; n++) {
      await frame(frameLengths[n % frameLengths.length], stalls[n % stalls.length]);
    }

    await click("Pause");
    if (!context) throw new Error("the page never set up its sound");
    const sound = await context.startRendering();
    return new Blob([sound.getChannelData(0), sound.getChannelData(1)]);
  };

  record().then(
    body => fetch("/recording", { method: "POST", body }),
    error => fetch("/failure", { method: "POST", body: String(error) }),
  );
}
