#!/usr/bin/env node
// Saves portraits from the built site, and measures their captions and keys in Chromium. It's a
// script because a page test can't open a file that the page has saved.
import assert from "node:assert/strict";
import { spawn } from "node:child_process";
import { once } from "node:events";
import { mkdtemp, readFile, rm, writeFile } from "node:fs/promises";
import { createServer } from "node:http";
import { tmpdir } from "node:os";
import { join } from "node:path";
import { json } from "node:stream/consumers";

// Root can't have Chromium's sandbox, and doing without it is up to whoever runs this.
const isUnsandboxed = process.env.STET_NO_BROWSER_SANDBOX === "1";
if (process.getuid?.() === 0 && !isUnsandboxed) {
  await writeFile(process.env.SKIP_FILE, "as root, Chromium needs STET_NO_BROWSER_SANDBOX=1");
  process.exit(0);
}

const shortNames = ["Jo", "Alexandra Richardson", "Zoë Müller", "Анна Иванова", "山田 花子", "محمد وحيد", "Sam 🎈"];

// The name's field takes 24 characters. These fill it with each ASCII one, and with wide ones from
// other scripts.
const ascii = Array.from({ length: 94 }, (_, i) => String.fromCharCode(33 + i));
const longNames = [
  "MOHAMMAD WAHEED MAHMOOD",
  ...[..."æéŒǄжаЮѬωשسỪ‱山한😀﷽", ...ascii].map(letter => letter.repeat(24 / letter.length)),
];

// The forty creases go to one friend, to five with wide names, or to forty different circles.
const wide = ["bashir", "mateo", "quinn", "greta", "esme", "priya", "hugo"];
const groups = Array.from({ length: 128 }, (_, bits) => wide.filter((_, i) => (bits >> i) & 1));
const fortyCircles = groups.filter(group => group.length === 4 || group.length === 5).slice(-40);
const keyed = [[["sami"]], [wide.slice(0, 5)], fortyCircles].flatMap(circles => [[circles, []], [circles, [...wide, "sami"]]]);

// This runs in the browser. It opens a finished life under this name, and presses Save. Each circle
// has a joke and a share of the creases, and the dead died before any of those showed.
async function savePortrait(name, circles = [], dead = []) {
  const jokes = circles.map(circle => ({ circle, occasion: "visit", born: 20, last_told: 89, laughs: 100_000 }));
  const life = {
    seed: 1,
    friends: [],
    calendar: { past: Array.from({ length: 70 }, (_, i) => ({ gatherings: 0, evenings: 0, laughs: jokes[i]?.laughs ?? 0 })) },
    book: { jokes },
    creases: circles.flatMap(circle => Array(40 / circles.length).fill({ circle, age: 88 })),
    chronicle: dead.map(person => ({ age: 70, news: { dies: person } })),
  };
  localStorage.setItem("laugh-lines", JSON.stringify({ game: { name, look: {}, life } }));

  const frame = document.body.appendChild(document.createElement("iframe"));
  frame.src = "/index.html";
  const button = () => frame.contentDocument.querySelector(".wall button");
  while (!button()) await new Promise(resolve => setTimeout(resolve, 10));

  const file = await new Promise(resolve => {
    frame.contentWindow.URL.createObjectURL = blob => (resolve(blob), "javascript:");
    button().click();
  });
  const text = await file.text();
  frame.remove();
  return text;
}

// These three run in the browser too.
function show(text) {
  const svg = document.body.appendChild(new DOMParser().parseFromString(text, "image/svg+xml").documentElement);
  svg.style.width = "1120px";
  return svg;
}

async function measureKey(circles, dead) {
  const svg = show(await savePortrait("Sam", circles, dead));
  const lines = [...svg.querySelectorAll(":scope > text")];
  const faults = [svg.getAttribute("font-family"), "DejaVu Serif"].flatMap(font => {
    svg.style.fontFamily = font;
    const page = svg.getBoundingClientRect();
    const boxes = lines.map(line => line.getBoundingClientRect());
    return lines.filter((_, i) => boxes[i].right >= page.right || boxes[i].bottom > (boxes[i + 1]?.top ?? page.bottom));
  });

  svg.remove();
  return { words: lines.map(line => line.textContent).join(" "), faults: faults.map(line => line.textContent) };
}

async function measure(name) {
  const svg = show(await savePortrait(name));
  const caption = svg.querySelector("g > text");
  const panel = svg.querySelector('rect[fill="#262a48"]').getBoundingClientRect();

  // The file may be opened where there are other fonts, and DejaVu Serif is the widest that's usual.
  const margin = Math.min(...["inherit", "DejaVu Serif"].map(font => {
    caption.style.fontFamily = font;
    const box = caption.getBoundingClientRect();
    return Math.min(box.left - panel.left, panel.right - box.right, panel.bottom - box.bottom);
  }));

  svg.remove();
  return { name, text: caption.textContent, size: caption.getAttribute("font-size"), margin };
}

const harness = `<!doctype html><meta charset="utf-8"><body><script type="module">
  ${savePortrait} ${show} ${measureKey} ${measure}
  const captions = [];
  for (const name of ${JSON.stringify([...shortNames, ...longNames])}) captions.push(await measure(name));
  const keys = [];
  for (const [circles, dead] of ${JSON.stringify(keyed)}) keys.push(await measureKey(circles, dead));
  await fetch("/", { method: "POST", body: JSON.stringify({ captions, keys }) });
</script>`;

const server = createServer(async (request, response) => {
  if (request.method === "POST") {
    server.emit("measured", await json(request));
    return response.end();
  }

  const file = join(process.env.SITE, request.url);
  const body = request.url === "/" ? harness : await readFile(file).catch(() => "");
  response.setHeader("content-type", file.endsWith(".js") ? "text/javascript" : "text/html");
  response.end(body);
}).listen(0, "127.0.0.1");
await once(server, "listening");

const profile = await mkdtemp(join(tmpdir(), "keepsake-"));
const chromium = spawn(process.env.CHROME_PATH ?? "chromium", [
  "--headless",
  `--user-data-dir=${profile}`,
  ...(isUnsandboxed ? ["--no-sandbox"] : []),
  `http://127.0.0.1:${server.address().port}/`,
], { stdio: "ignore" });
const closed = once(chromium, "close");

try {
  const [{ captions, keys }] = await once(server, "measured", { signal: AbortSignal.timeout(120_000) });
  assert.equal(captions.length, shortNames.length + longNames.length);
  for (const { name, text, size, margin } of captions) {
    assert.equal(text, `${name}, at ninety`);
    assert(margin > 0, `the caption for ${name} is ${Math.ceil(-margin)} pixels over the edge`);
    if (shortNames.includes(name)) assert.equal(size, "26", `the caption for ${name} isn't at full size`);
  }

  for (const [i, [, dead]] of keyed.entries()) {
    const { words, faults } = keys[i];
    assert.equal(words.split(dead.length ? " at 88, in memory of " : " at 88").length - 1, 40);
    assert.deepEqual(faults, [], "these lines of the key overlap the next, or run off the page");
  }
} finally {
  chromium.kill();
  server.close();
  await closed;
  await rm(profile, { recursive: true, force: true, maxRetries: 10 });
}
