// Opens the built page in Chromium, and plays scenes on it.
import { spawn } from "node:child_process";
import { once } from "node:events";
import { existsSync, mkdtempSync, readFileSync, rmSync } from "node:fs";
import { createServer } from "node:http";
import { tmpdir } from "node:os";
import { delimiter, join } from "node:path";
import { arrayBuffer, json, text } from "node:stream/consumers";
import { devtoolsOf } from "./devtools.mjs";

const timeLimitMs = 180_000;

// A scene is a function of the player and one case. It's sent to the browser as text, so it can use
// nothing from the file that it's written in. Each case gets a freshly loaded page, and gives back
// what the scene returned, as JSON or as the bytes of a Blob. The page is slower to draw with its
// styles, so it has them only if it's `isStyled`. `prepare` is sent as text too, and can add to the
// player before each scene.
export async function play(scene, cases, options = {}) {
  const { river = "leg=dawn&river=0", isStyled = false, prepare = () => {} } = options;
  const show = { scene, cases, river, isStyled, prepare, results: [], ...Promise.withResolvers() };
  const server = createServer((request, response) => serve(request, response, show));
  await once(server.listen(0, "127.0.0.1"), "listening");

  const profile = mkdtempSync(join(tmpdir(), "drums-"));
  const browser = openBrowser(`http://127.0.0.1:${server.address().port}/?${river}`, profile);
  show.devtools = devtoolsOf(browser);
  const closed = once(browser, "close");
  closed.then(() => show.reject(new Error("Chromium stopped before the scene was over")));
  try {
    return await show.promise;
  } finally {
    browser.kill();
    await closed;
    server.close();
    rmSync(profile, { recursive: true, force: true, maxRetries: 10 });
  }
}

async function serve(request, response, show) {
  const path = new URL(request.url, "http://127.0.0.1").pathname;
  const send = (type, body) =>
    response.setHeader("content-type", `${type}; charset=utf-8`).end(body);
  if (path === "/") {
    const page = readFileSync(join(process.env.SITE, "index.html"), "utf8");
    send("text/html", page.replace("<title>", '<script src="/scene.js"></script><title>'));
  } else if (path === "/scene.js") {
    send("text/javascript", scriptFor(show));
  } else if (path.endsWith(".js")) {
    send("text/javascript", readFileSync(join(process.env.SITE, path)));
  } else if (path.endsWith(".css") && show.isStyled) {
    send("text/css", readFileSync(join(process.env.SITE, path)));
  } else if (path === "/devtools") {
    const result = await show.devtools(...await json(request)).catch(show.reject);
    send("application/json", JSON.stringify(result));
  } else {
    if (path === "/json") show.results.push(await json(request));
    if (path === "/bytes") show.results.push(await arrayBuffer(request));
    if (path === "/failure") show.reject(new Error(await text(request)));
    if (show.results.length === show.cases.length) show.resolve(show.results);
    response.end();
  }
}

function scriptFor({ scene, cases, river, prepare, results }) {
  const isLast = results.length === cases.length - 1;
  return `${readFileSync(join(import.meta.dirname, "player.js"))}
    (${prepare})(player);
    (${scene})(player, ${JSON.stringify(cases[results.length])}).then(async result => {
      const [path, body] =
        result instanceof Blob ? ["/bytes", result] : ["/json", JSON.stringify(result)];
      await fetch(path, { method: "POST", body });
      if (!${isLast}) location.replace("/?${river}");
    }).catch(error => fetch("/failure", { method: "POST", body: String(error) }));`;
}

function openBrowser(address, profile) {
  const names = ["chromium", "chromium-browser", "google-chrome"];
  const folders = process.env.PATH.split(delimiter);
  const program = process.env.CHROME_PATH
    ?? names.flatMap(name => folders.map(folder => join(folder, name))).find(existsSync);
  if (!program) throw new Error("this needs Chromium, on PATH or in CHROME_PATH");

  const flags = ["--headless", "--disable-background-networking", `--user-data-dir=${profile}`];
  flags.push("--remote-debugging-pipe");

  // A scene's clicks aren't a person's, so a real audio context stays suspended on any machine.
  flags.push("--autoplay-policy=document-user-activation-required");

  // Chromium has no sandbox for root. All that it opens here is this project's own page.
  if (process.getuid?.() === 0) flags.push("--no-sandbox");

  // Its helpers share the pipe, so "close" comes only once they have gone too.
  const stdio = ["ignore", "ignore", "pipe", "pipe", "pipe"];
  const browser = spawn(program, [...flags, address], { stdio, timeout: timeLimitMs });
  browser.stderr.resume();
  return browser;
}
