// Reads what's on each sheet of a PDF. It knows only as much of the format as Chromium uses here.
import { inflateSync } from "node:zlib";

// Each sheet has its runs of text, and the boxes that are filled with a gradient. Places are in
// points from the top left, and a text's is the start of its baseline.
export function readSheets(bytes) {
  const pdf = bytes.toString("latin1");
  const sheets = pdf.matchAll(/\/MediaBox \[0 0 \S+ (\S+)\]\s*\/Contents (\d+) 0 R/g);
  return [...sheets].map(([, height, contents]) => readSheet(pdf, contents, Number(height)));
}

function readSheet(pdf, contents, height) {
  const texts = [], gradients = [], outer = [], fonts = {};
  let state = { matrix: [1, 0, 0, -1, 0, height], isGradient: false }, font, box;
  for (const line of stream(pdf, contents).split("\n")) {
    const words = line.split(" "), operator = words.pop(), numbers = words.map(Number);
    if (operator === "q") outer.push({ ...state });
    if (operator === "Q") state = outer.pop();
    if (operator === "cm") state.matrix = multiply(numbers, state.matrix);
    if (operator === "scn" || operator === "rg") state.isGradient = operator === "scn";
    if (operator === "re") {
      const [x, y, across, down] = numbers;
      const [width, , , depth, left, top] = multiply([across, 0, 0, down, x, y], state.matrix);
      box = { left, top, right: left + width, bottom: top + depth };
    }

    if (operator === "f" && state.isGradient) gradients.push(box);
    if (operator === "Tf") font = fonts[words[0]] ??= readFont(pdf, words[0].slice("/F".length));
    if (operator === "Tm") {
      const [across, down, , , x, y] = multiply(numbers, state.matrix);
      texts.push({ text: "", x, y, isSideways: Math.abs(down) > Math.abs(across) });
    }

    if (operator === "Tj") {
      texts.at(-1).text += hexNumbers(words.at(-1)).map(glyph => font[glyph]).join("");
    }
  }

  return { texts, gradients };
}

// The letter that each of a font's glyphs stands for.
function readFont(pdf, number) {
  const table = stream(pdf, object(pdf, number).match(/\/ToUnicode (\d+)/)[1]);
  const letters = [];
  for (const [line] of table.split("endcodespacerange")[1].matchAll(/^<.*/gm)) {
    const columns = line.split(" ").map(hexNumbers), codes = columns.pop();
    const [first, last = first] = columns.flat();
    for (let glyph = first; glyph <= last; glyph++) {
      letters[glyph] = String.fromCharCode(...codes.map(code => code + glyph - first));
    }
  }

  return letters;
}

function object(pdf, number) {
  const start = pdf.indexOf(`\n${number} 0 obj`);
  return pdf.slice(start, pdf.indexOf("\nendobj", start));
}

function stream(pdf, number) {
  const [, packed] = object(pdf, number).match(/stream\n(.*)\nendstream/s);
  return inflateSync(Buffer.from(packed, "latin1")).toString("latin1");
}

const hexNumbers = text => text.match(/\w{4}/g).map(digits => parseInt(digits, 16));

const multiply = ([a, b, c, d, e, f], [g, h, i, j, k, l]) => [
  a * g + b * i, a * h + b * j,
  c * g + d * i, c * h + d * j,
  e * g + f * i + k, e * h + f * j + l,
];
