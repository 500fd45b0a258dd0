// Opens the built page in Chromium, with recorder.js in front of it, and returns its sound.
import { spawn } from "node:child_process";
import { once } from "node:events";
import { existsSync, mkdtempSync, readFileSync, rmSync } from "node:fs";
import { createServer } from "node:http";
import { tmpdir } from "node:os";
import { delimiter, join } from "node:path";
import { arrayBuffer, text } from "node:stream/consumers";

export const sampleRate = 48000;

const timeLimitMs = 180_000;

export async function record({ touches = [], frameLengths = [], stalls = [0], paddlingMs = 0 }) {
  const recording = Promise.withResolvers();
  const server = createServer((request, response) => serve(request, response, recording));
  await once(server.listen(0, "127.0.0.1"), "listening");

  const profile = mkdtempSync(join(tmpdir(), "drums-"));
  const timing = `frames=${frameLengths}&stalls=${stalls}&paddling=${paddlingMs}`;
  const query = `leg=dawn&river=0&${timing}&rate=${sampleRate}`
    + touches.map(label => `&touch=${label}`).join("");
  const browser = openBrowser(`http://127.0.0.1:${server.address().port}/?${query}`, profile);
  const closed = once(browser, "close");
  closed.then(() => recording.reject(new Error("Chromium stopped before it sent a recording")));
  try {
    const samples = new Float32Array(await recording.promise);
    return { left: samples.slice(0, samples.length / 2), right: samples.slice(samples.length / 2) };
  } finally {
    browser.kill();
    await closed;
    server.close();
    rmSync(profile, { recursive: true, force: true, maxRetries: 10 });
  }
}

async function serve(request, response, recording) {
  const path = new URL(request.url, "http://127.0.0.1").pathname;
  const send = (type, body) => response.setHeader("content-type", type).end(body);
  if (path === "/") {
    const page = readFileSync(join(process.env.SITE, "index.html"), "utf8");
    send("text/html", page.replace("<title>", '<script src="/recorder.js"></script><title>'));
  } else if (path.endsWith(".js")) {
    const folder = path === "/recorder.js" ? import.meta.dirname : process.env.SITE;
    send("text/javascript", readFileSync(join(folder, path)));
  } else {
    if (path === "/recording") recording.resolve(await arrayBuffer(request));
    if (path === "/failure") recording.reject(new Error(await text(request)));
    response.end();
  }
}

function openBrowser(address, profile) {
  const names = ["chromium", "chromium-browser", "google-chrome"];
  const folders = process.env.PATH.split(delimiter);
  const program = process.env.CHROME_PATH
    ?? names.flatMap(name => folders.map(folder => join(folder, name))).find(existsSync);
  if (!program) throw new Error("this needs Chromium, on PATH or in CHROME_PATH");

  const flags = ["--headless", "--disable-background-networking", `--user-data-dir=${profile}`];

  // Chromium has no sandbox for root. All that it opens here is this project's own page.
  if (process.getuid?.() === 0) flags.push("--no-sandbox");

  // Its helpers share the pipe, so "close" comes only once they have gone too.
  const stdio = ["ignore", "ignore", "pipe"];
  const browser = spawn(program, [...flags, address], { stdio, timeout: timeLimitMs });
  browser.stderr.resume();
  return browser;
}
