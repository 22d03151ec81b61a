#!/usr/bin/env node
// Presses Print and "Open a file" on the built site, in Chromium. Both open a dialog of the
// browser's own, which a page test can't see. It also looks at the printed sheets.
import assert from "node:assert/strict";
import { spawn } from "node:child_process";
import { EventEmitter, once } from "node:events";
import { mkdtempSync, readFile, writeFileSync } from "node:fs";
import { rm } from "node:fs/promises";
import { createServer } from "node:http";
import { tmpdir } from "node:os";
import { extname, join } from "node:path";
import { setTimeout as sleep } from "node:timers/promises";
import { readSheets } from "./pdf.mjs";

const signal = AbortSignal.timeout(480_000);
const folder = mkdtempSync(join(tmpdir(), "minute-book-"));

const types = { ".html": "text/html", ".css": "text/css", ".js": "text/javascript" };
const server = createServer((request, response) => {
  const { pathname } = new URL(request.url, address);
  const file = join(process.env.SITE, pathname === "/" ? "index.html" : pathname);
  readFile(file, (error, body) => {
    response.writeHead(error ? 404 : 200, { "content-type": types[extname(file)] ?? "text/plain" });
    response.end(body);
  });
}).listen(0, "127.0.0.1");
await once(server, "listening");
const address = `http://127.0.0.1:${server.address().port}/`;

// As in Stet's own tests, Chromium has no sandbox of its own. It opens nothing but this site.
const chromium = spawn(
  process.env.CHROME_PATH ?? "chromium",
  ["--headless", "--no-sandbox", "--remote-debugging-pipe", `--user-data-dir=${folder}`],
  { stdio: ["ignore", "ignore", "ignore", "pipe", "pipe"], signal },
);

// Each DevTools message is JSON, and ends in a zero byte. A reply has an id, and an event a method.
const messages = new EventEmitter();
let unread = "", lastId = 0, sessionId;
chromium.stdio[4].setEncoding("utf8").on("data", text => {
  const parts = (unread + text).split("\0");
  unread = parts.pop();
  for (const message of parts.map(part => JSON.parse(part))) {
    messages.emit(`${message.id ?? message.method}`, message);
  }
});

async function send(method, params) {
  const id = ++lastId;
  chromium.stdio[3].write(JSON.stringify({ id, method, params, sessionId }) + "\0");
  const [{ result, error }] = await once(messages, `${id}`, { signal });
  assert.ifError(error ?? result.exceptionDetails);
  return result;
}

// Runs a function in the page.
async function inPage(run, ...values) {
  const expression = `(${run})(...${JSON.stringify(values)})`;
  return (await send("Runtime.evaluate", { expression, returnByValue: true })).result.value;
}

async function waitFor(what, find, ...values) {
  for (let tries = 0; tries < 300; tries++) {
    const found = await inPage(find, ...values);
    if (found) return found;
    await sleep(100);
  }

  assert.fail(`There was no sign of ${what}.`);
}

// This uses a real key, since a browser offers files only after a person's press.
async function press(label) {
  await waitFor(label, wanted => {
    const controls = [...document.querySelectorAll("button, [role=menuitem]")];
    const control = controls.find(it => it.textContent.trim() === wanted);
    control?.focus();
    return document.activeElement === control;
  }, label);

  const enter = { key: "Enter", code: "Enter", windowsVirtualKeyCode: 13 };
  await send("Input.dispatchKeyEvent", { type: "keyDown", text: "\r", ...enter });
  await send("Input.dispatchKeyEvent", { type: "keyUp", ...enter });
}

async function printStartsPrinting() {
  await inPage(() => addEventListener("beforeprint", () => window.hasPrinted = true));
  await press("Print");
  await waitFor("printing", () => window.hasPrinted);
}

// A ribbon is a background, and a browser leaves those off the paper unless it's told otherwise.
async function ribbonsKeepTheirInk() {
  await send("Emulation.setEmulatedMedia", { media: "print" });
  const inked = await inPage(() => {
    const pieces = document.querySelectorAll("#minute-105 .lane:nth-child(6) :is(.silk, .gap)");
    return [...pieces].map(piece => getComputedStyle(piece)).map(style =>
      style.printColorAdjust === "exact" && style.backgroundColor === "rgb(176, 74, 23)");
  });

  assert.deepEqual(inked, [true, false, true]);
  await send("Emulation.setEmulatedMedia", { media: "" });
}

const surnames = ["Ashby", "Batra", "Corrigan", "Dunphy", "Eze", "Garrick"];
const isFirstChecker = name => document.querySelector(".checker").textContent === name;

async function backToTheSample() {
  await inPage(() => document.querySelector("[aria-label=Undo]").click());
  await waitFor("the sample", isFirstChecker, "Tom Dunphy");
}

async function stagesReachThePaper() {
  await press("Covering note");
  await press("Mark all as sent");
  await waitFor("the stages", () => document.querySelectorAll(".stage-sent").length === 10);
  const texts = (await checkSheets("The sample, once sent", surnames, 11)).flatMap(it => it.texts);
  assert.equal(texts.filter(it => it.text === "SENT").length, 10);
  assert.equal(texts.filter(it => /^\d+ [A-Z][a-z]{2} \d{4}$/.test(it.text)).length, 10);
  await backToTheSample();
}

// It's chosen twice, since a field says nothing if it's given the file that it already has.
async function aFileCanBeChosenAndOpened() {
  const file = join(folder, "minutes.json");
  writeFileSync(file, JSON.stringify({
    meeting: {
      items: [[1, { title: "Bins", span: { from: 19 * 60, to: 20 * 60 }, words: 100 }]],
      councillors: [[2, { name: "Ada Pike" }]],
      next_id: 3,
    },
    checkers: [[1, { pinned: 2 }]],
  }));

  await send("Page.setInterceptFileChooserDialog", { enabled: true });
  for (const time of ["first", "second"]) {
    const patience = AbortSignal.timeout(30_000);
    const chooser = once(messages, "Page.fileChooserOpened", { signal: patience });
    await press("Meetings");
    await press("Open a file");
    const [{ params }] = await chooser.catch(() => assert.fail("No files were offered."));
    await send("DOM.setFileInputFiles", { files: [file], backendNodeId: params.backendNodeId });
    await waitFor(`the file's meeting, the ${time} time`, isFirstChecker, "Ada Pike");
    await backToTheSample();
  }
}

// Prints the book on A4. `names` has what each ribbon should be called, from left to right.
async function checkSheets(what, names, itemCount) {
  const { data } = await send("Page.printToPDF", { paperWidth: 8.27, paperHeight: 11.7 });
  const sheets = readSheets(Buffer.from(data, "base64"));
  assert.ok(sheets.length >= 2, `${what} has too few sheets.`);
  assert.equal(sheets.flatMap(itemsOn).length, itemCount, `${what} should have each item once.`);
  for (const [at, sheet] of sheets.entries()) {
    const where = `${what}, sheet ${at + 1}`;
    assert.ok(sheet.texts.length > 0, `${where} is blank.`);
    if (itemsOn(sheet).length + silksOn(sheet).length > 0) checkNames(where, sheet, names);
  }

  return sheets;
}

const itemsOn = sheet => sheet.texts.filter(it => /^\d\d:\d\d–\d\d:\d\d · /.test(it.text));

// These are the ribbons and their labels. The key's swatch is on the left half of the sheet.
const silksOn = sheet => sheet.gradients.filter(box => box.left > 298);

function checkNames(where, sheet, names) {
  const printed = sheet.texts.filter(it => it.isSideways).sort((a, b) => a.x - b.x);
  assert.deepEqual(printed.map(it => it.text), names, `${where} doesn't name its ribbons.`);

  const holds = (box, { x, y }) => box.left < x && x < box.right && box.top < y && y < box.bottom;
  const labels = printed.map(name => silksOn(sheet).find(box => holds(box, name)));
  const { top, bottom } = labels[0];
  const middle = box => (box.left + box.right) / 2;
  for (const ribbon of silksOn(sheet).filter(box => !labels.includes(box))) {
    const isInLine = labels.some(label => Math.abs(middle(label) - middle(ribbon)) < 1);
    assert.ok(isInLine && ribbon.top > bottom - 1, `${where} has a ribbon that's under no name.`);
  }

  // A line of text stands about ten points above its baseline.
  const level = sheet.texts.filter(it => !it.isSideways && top < it.y && it.y < bottom + 10);
  assert.deepEqual(level.map(it => it.text), ["TO CHECK", "MINUTE"], `${where} has covered text.`);
  assert.ok(itemsOn(sheet).every(it => it.y > bottom), `${where} has an item above the names.`);
  assert.ok(sheet.texts.length > printed.length + level.length, `${where} has only the names.`);
}

// `lengths` has the number of lines in each item's wording. Every third item has a pause after it.
async function checkPrintOf(what, names, lengths, labels = names.map(it => it.split(" ")[1])) {
  const items = lengths.map((lines, at) => [100 + at, {
    title: "Bins",
    span: { from: 19 * 60 + 2 * at, to: 19 * 60 + 2 * at + (at % 3 === 2 ? 1 : 2) },
    words: 100,
    summary: "Noted.\n".repeat(lines).trim(),
  }]);

  const file = join(folder, `${what}.json`);
  writeFileSync(file, JSON.stringify({
    meeting: { items, councillors: names.map((name, at) => [at, { name }]), next_id: 1000 },
    checkers: items.map(([id]) => [id, { pinned: 0 }]),
  }));

  const field = await send("Runtime.evaluate", { expression: `window["book-file"]` });
  await send("DOM.setFileInputFiles", { files: [file], objectId: field.result.objectId });
  await waitFor(what, isFirstChecker, names[0]);
  await checkSheets(what, labels, items.length);
  await backToTheSample();
}

const council = size => Array.from({ length: size }, (_, at) => `Member ${at}`);
const agenda = size => Array.from({ length: size }, (_, at) => at * 5 % 7);

async function councilsOfEverySizePrint() {
  for (let size = 1; size <= 40; size++) {
    await checkPrintOf(`A council of ${size}`, council(size), [0]);
  }
}

async function longBooksPrint() {
  // A sheet may end just before an item, a pause or the close.
  for (let size = 2; size <= 12; size++) {
    await checkPrintOf(`A meeting of ${size} items`, council(6), agenda(size));
  }

  await checkPrintOf("A large meeting", council(16), agenda(30));
  await checkPrintOf("A first item that needs a sheet to itself", council(6), [34, 1]);
  await checkPrintOf("Items that run over several sheets", council(6), [100, 1, 60]);

  // Only the ends of these names tell their ribbons apart.
  const twins = ["Christopher John Hale", "Christopher Jude Hale"];
  const names = [...twins, "Alex Featherstonehaugh"];
  await checkPrintOf("Long names", names, agenda(12), [...twins, "Featherstonehaugh"]);
}

try {
  const { targetId } = await send("Target.createTarget", { url: "about:blank" });
  ({ sessionId } = await send("Target.attachToTarget", { targetId, flatten: true }));
  await send("Page.enable");
  await send("Page.navigate", { url: address });
  await waitFor("the book", () => document.querySelector(".checker") !== null);
  if (process.argv.includes("long-books")) {
    await longBooksPrint();
  } else {
    await ribbonsKeepTheirInk();
    await checkSheets("The sample", surnames, 11);
    await stagesReachThePaper();
    await aFileCanBeChosenAndOpened();
    await councilsOfEverySizePrint();
    await printStartsPrinting();  // This is last, since its dialog stays open.
  }
} finally {
  server.close();
  chromium.kill();
  await once(chromium, "close");
  await rm(folder, { recursive: true, maxRetries: 10 });
}
