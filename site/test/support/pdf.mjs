// Reads the text of a PDF that Chromium wrote. It knows only what Chromium puts in one.
import { inflateSync } from "node:zlib";

// The text of each sheet, in the order it was drawn, leaving out ink that's too pale to read.
export function legibleSheets(pdf) {
  const found = pdf.toString("latin1").matchAll(/(\d+) 0 obj\n(.*?)\nendobj/gs);
  const objects = new Map([...found].map(([, number, object]) => [number, object]));
  const follow = (object, key) => objects.get(object.match(`/${key} (\\d+) 0 R`)[1]);

  return [...objects.values()].filter((object) => /\/Type \/Page\b/.test(object)).map((page) => {
    let text = "", letters, ink = { lightness: 0, opacity: 1 };
    const saved = [];
    const commands = /^(q|Q)$|(\S+) (\S+) (\S+) rg|\/(G\d+) gs|\/(F\d+) \S+ Tf|<(\w+)> Tj/gm;
    for (const command of stream(follow(page, "Contents")).matchAll(commands)) {
      const [, nesting, red, green, blue, state, font, glyphs] = command;
      if (nesting === "q") saved.push({ ...ink });
      if (nesting === "Q") ink = saved.pop();
      if (red) ink.lightness = 0.3 * red + 0.6 * green + 0.1 * blue;
      if (state) ink.opacity = Number(follow(page, state).match(/\/ca (\S+)/)?.[1] ?? 1);
      if (font) letters = lettersByGlyph(stream(follow(follow(page, font), "ToUnicode")));
      if (glyphs && (1 - ink.lightness) * ink.opacity >= 0.5) {
        text += glyphs.match(/..../g).map((glyph) => letters.get(parseInt(glyph, 16))).join("");
      }
    }
    return text;
  });
}

function stream(object) {
  const bytes = Buffer.from(object.match(/stream\n(.*)\nendstream/s)[1], "latin1");
  return inflateSync(bytes).toString("latin1");
}

// Each line gives a glyph, or a range of them, and then the first one's character.
function lettersByGlyph(table) {
  const letters = new Map();
  const lines = table.split("endcodespacerange")[1].matchAll(/^<(\w+)> (?:<(\w+)> )?<(\w+)>$/gm);
  for (const [, first, last = first, code] of lines) {
    const [from, to, start] = [first, last, code].map((hex) => parseInt(hex, 16));
    for (let glyph = from; glyph <= to; glyph++) {
      letters.set(glyph, String.fromCodePoint(start + glyph - from));
    }
  }
  return letters;
}
