// Gives the player a high-contrast theme, and ways to read what's drawn. Like a scene, this is sent
// to the browser as text.
export function addPixelReading(player) {
  player.forceColors = theme => {
    const features =
      [{ name: "forced-colors", value: "active" }, { name: "prefers-color-scheme", value: theme }];
    return player.devtools("Emulation.setEmulatedMedia", { features });
  };

  // Takes a picture of the window, and gives a function for the red, green and blue at a point.
  player.photograph = async () => {
    await player.settle();
    for (const animation of document.getAnimations()) animation.cancel();
    const { data } = await player.devtools("Page.captureScreenshot");
    const bytes = Uint8Array.from(atob(data), it => it.charCodeAt());
    const picture = await createImageBitmap(new Blob([bytes]));
    const pen = new OffscreenCanvas(picture.width, picture.height).getContext("2d");
    pen.drawImage(picture, 0, 0);
    return (x, y) => [...pen.getImageData(Math.floor(x), Math.floor(y), 1, 1).data].slice(0, 3);
  };

  // This is WCAG's ratio, from 1 to 21.
  player.contrast = (...colors) => {
    const [one, other] = colors.map(color => {
      const [red, green, blue] = color.map(it => it / 255)
        .map(it => (it <= 0.04045 ? it / 12.92 : ((it + 0.055) / 1.055) ** 2.4));
      return 0.2126 * red + 0.7152 * green + 0.0722 * blue + 0.05;
    });

    return Math.max(one / other, other / one);
  };

  // Reads the beats in each match from their pixels, as "HLH". A beat is high or low if it stands
  // out from the same place across the line, and faint (~) if it's on the line. Otherwise it's a ?.
  player.readBeats = async selector => {
    const colorAt = await player.photograph();
    return [...document.querySelectorAll(selector)].map(beats => {
      const { top, height } = beats.getBoundingClientRect();
      return [...beats.querySelectorAll("i")].map(beat => {
        const box = beat.getBoundingClientRect();
        const [x, y] = [box.x + box.width / 2, box.y + 0.6 * box.height];
        const down = (y - top) / height;
        const [letter, blank] = down < 0.4 ? ["H", 0.8] : down > 0.6 ? ["L", 0.2] : ["~", 0.08];
        const contrast = player.contrast(colorAt(x, y), colorAt(x, top + blank * height));
        return contrast >= 4.5 ? letter : "?";
      }).join("");
    });
  };
}
