// Runs in the browser before the page's own script, and gives a scene what it needs to play the
// game. The page gets a frame only when the scene gives it one, so a slow machine plays the same
// trip as a fast one.
const player = { nowMs: 0 };

{
  localStorage.clear();

  const { requestAnimationFrame } = window;
  const waiting = new Map();
  let requests = 0;
  window.cancelAnimationFrame = request => waiting.delete(request);
  window.requestAnimationFrame = callback => {
    waiting.set(++requests, callback);
    return requests;
  };

  // The page's timers, such as for birds and paddling, go by the scene's clock too.
  const timers = new Map();
  const { setTimeout, clearTimeout } = window;
  performance.now = () => player.nowMs;
  window.clearTimeout = timer => timers.delete(timer) || clearTimeout(timer);
  window.setTimeout = (callback, ms = 0) => {
    if (ms === 0) return setTimeout(callback);
    timers.set(-++requests, { callback, dueMs: player.nowMs + ms });
    return -requests;
  };

  // The birds sing at the same times in every run.
  let seed = 1;
  Math.random = () => (seed = (seed * 16807) % 2147483647) / 2147483647;
  crypto.getRandomValues = numbers => {
    const bytes = new Uint8Array(numbers.buffer, numbers.byteOffset, numbers.byteLength);
    bytes.set(bytes.map(() => 256 * Math.random()));
    return numbers;
  };

  // A frame is stamped when it falls due. If the browser is busy, the page hears of it only later.
  player.frame = async (ms, stallMs = 0) => {
    const stamp = player.nowMs + ms;
    player.nowMs = stamp + stallMs;
    const callbacks = [...waiting.values()];
    waiting.clear();
    for (const callback of callbacks) callback(stamp);
    for (const [timer, { callback, dueMs }] of [...timers]) {
      if (dueMs <= player.nowMs && timers.delete(timer)) callback();
    }

    await scheduler.postTask(() => {});
  };

  player.wait = async ms => {
    for (let left = ms; left > 0; left -= 250) await player.frame(Math.min(250, left));
  };

  // The browser reports scrolling and sizes only as it paints, which it does in its own time.
  player.settle = async () => {
    for (let n = 0; n < 4; n++) {
      await new Promise(resolve => requestAnimationFrame(resolve));
      await player.frame(16);
    }
  };

  player.devtools = async (...command) =>
    (await fetch("/devtools", { method: "POST", body: JSON.stringify(command) })).json();

  player.resize = async (width, height) => {
    const metrics = { width, height, deviceScaleFactor: 1, mobile: false };
    await player.devtools("Emulation.setDeviceMetricsOverride", metrics);
    await player.settle();
  };

  // With no Web Audio the page runs silently. A scene that doesn't listen starts with this, so that
  // no time goes on synthesizing the sounds and playing each cue.
  player.removeWebAudio = () => { delete window.AudioContext; };

  player.find = async label => {
    const button = () =>
      [...document.querySelectorAll("button")].find(it => it.textContent.startsWith(label));
    for (let tries = 0; !button(); tries++) {
      if (tries === 3000) throw new Error(`there's no button that says ${label}`);
      await new Promise(resolve => setTimeout(resolve, 10));
      await player.frame(0);
    }

    return button();
  };

  player.click = async label => {
    (await player.find(label)).click();
    await player.frame(0);
  };

  player.pushOff = async () => {
    await player.click("Push off");
    await player.frame(0);
  };

  // These take a KeyboardEvent's options, and give whether the page left the event to the browser.
  const sendKey = type => async options => {
    const event = new KeyboardEvent(type, { bubbles: true, cancelable: true, ...options });
    const isLeftAlone = document.activeElement.dispatchEvent(event);
    await player.frame(0);
    return isLeftAlone;
  };

  player.keyDown = sendKey("keydown");
  player.keyUp = sendKey("keyup");

  player.pressed = () => player.texts(".control[aria-pressed=true]");

  player.texts = selector => [...document.querySelectorAll(selector)].map(it => it.textContent);

  player.metersLeft = () => parseInt(player.texts(".progress p")[0]);
}
