// Runs in the browser before the page's own script, and gives a scene what it needs to play the
// game. The page gets a frame only when the scene gives it one, so a slow machine plays the same
// trip as a fast one.
const player = { nowMs: 0 };

{
  localStorage.clear();

  const { requestAnimationFrame } = window;
  const waiting = new Map();
  let requests = 0;
  window.cancelAnimationFrame = request => waiting.delete(request);
  window.requestAnimationFrame = callback => {
    waiting.set(++requests, callback);
    return requests;
  };

  // The page's timers, such as for birds and paddling, go by the scene's clock too.
  const timers = new Map();
  const { setTimeout, clearTimeout } = window;
  performance.now = () => player.nowMs;
  window.clearTimeout = timer => timers.delete(timer) || clearTimeout(timer);
  window.setTimeout = (callback, ms = 0) => {
    if (ms === 0) return setTimeout(callback);
    timers.set(-++requests, { callback, dueMs: player.nowMs + ms });
    return -requests;
  };

  // The birds sing at the same times in every run.
  let seed = 1;
  Math.random = () => (seed = (seed * 16807) % 2147483647) / 2147483647;
  crypto.getRandomValues = numbers => {
    const bytes = new Uint8Array(numbers.buffer, numbers.byteOffset, numbers.byteLength);
    bytes.set(bytes.map(() => 256 * Math.random()));
    return numbers;
  };

  // A frame is stamped when it falls due. If the browser is busy, the page hears of it only later.
  player.frame = async (ms, stallMs = 0) => {
    const stamp = player.nowMs + ms;
    player.nowMs = stamp + stallMs;
    const callbacks = [...waiting.values()];
    waiting.clear();
    for (const callback of callbacks) callback(stamp);
    for (const [timer, { callback, dueMs }] of [...timers]) {
      if (dueMs <= player.nowMs && timers.delete(timer)) callback();
    }

    await scheduler.postTask(() => {});
  };

  player.wait = async ms => {
    for (let left = ms; left > 0; left -= 250) await player.frame(Math.min(250, left));
  };

  // The browser reports scrolling and sizes only as it paints, which it does in its own time.
  player.settle = async () => {
    for (let n = 0; n < 4; n++) {
      await new Promise(resolve => requestAnimationFrame(resolve));
      await player.frame(16);
    }
  };

  player.devtools = async (...command) =>
    (await fetch("/devtools", { method: "POST", body: JSON.stringify(command) })).json();

  player.resize = async (width, height) => {
    const metrics = { width, height, deviceScaleFactor: 1, mobile: false };
    await player.devtools("Emulation.setDeviceMetricsOverride", metrics);
    await player.settle();
  };

  player.forceColors = theme => {
    const features =
      [{ name: "forced-colors", value: "active" }, { name: "prefers-color-scheme", value: theme }];
    return player.devtools("Emulation.setEmulatedMedia", { features });
  };

  // Takes a picture of the window, and gives a function for the red, green and blue at a point.
  player.photograph = async () => {
    await player.settle();
    for (const animation of document.getAnimations()) animation.cancel();
    const { data } = await player.devtools("Page.captureScreenshot");
    const bytes = Uint8Array.from(atob(data), it => it.charCodeAt());
    const picture = await createImageBitmap(new Blob([bytes]));
    const pen = new OffscreenCanvas(picture.width, picture.height).getContext("2d");
    pen.drawImage(picture, 0, 0);
    return (x, y) => [...pen.getImageData(Math.floor(x), Math.floor(y), 1, 1).data].slice(0, 3);
  };

  // This is WCAG's ratio, from 1 to 21.
  player.contrast = (...colors) => {
    const [one, other] = colors.map(color => {
      const [red, green, blue] = color.map(it => it / 255)
        .map(it => (it <= 0.04045 ? it / 12.92 : ((it + 0.055) / 1.055) ** 2.4));
      return 0.2126 * red + 0.7152 * green + 0.0722 * blue + 0.05;
    });

    return Math.max(one / other, other / one);
  };

  // Reads the beats in each match from their pixels, as "HLH". A beat is high or low if it stands
  // out from the same place across the line, and faint (~) if it's on the line. Otherwise it's a ?.
  player.readBeats = async selector => {
    const colorAt = await player.photograph();
    return [...document.querySelectorAll(selector)].map(beats => {
      const { top, height } = beats.getBoundingClientRect();
      return [...beats.querySelectorAll("i")].map(beat => {
        const box = beat.getBoundingClientRect();
        const [x, y] = [box.x + box.width / 2, box.y + 0.6 * box.height];
        const down = (y - top) / height;
        const [letter, blank] = down < 0.4 ? ["H", 0.8] : down > 0.6 ? ["L", 0.2] : ["~", 0.08];
        const contrast = player.contrast(colorAt(x, y), colorAt(x, top + blank * height));
        return contrast >= 4.5 ? letter : "?";
      }).join("");
    });
  };

  player.find = async label => {
    const button = () =>
      [...document.querySelectorAll("button")].find(it => it.textContent.startsWith(label));
    for (let tries = 0; !button(); tries++) {
      if (tries === 3000) throw new Error(`there's no button that says ${label}`);
      await new Promise(resolve => setTimeout(resolve, 10));
      await player.frame(0);
    }

    return button();
  };

  player.click = async label => {
    (await player.find(label)).click();
    await player.frame(0);
  };

  player.pushOff = async () => {
    await player.click("Push off");
    await player.frame(0);
  };

  // These take a KeyboardEvent's options, and give whether the page left the event to the browser.
  const sendKey = type => async options => {
    const event = new KeyboardEvent(type, { bubbles: true, cancelable: true, ...options });
    const isLeftAlone = document.activeElement.dispatchEvent(event);
    await player.frame(0);
    return isLeftAlone;
  };

  player.keyDown = sendKey("keydown");
  player.keyUp = sendKey("keyup");

  player.pressed = () => player.texts(".control[aria-pressed=true]");

  player.texts = selector => [...document.querySelectorAll(selector)].map(it => it.textContent);

  player.metersLeft = () => parseInt(player.texts(".progress p")[0]);
}
