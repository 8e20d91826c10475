#!/usr/bin/env node
// Prints the built page to a PDF in Chromium, and reads the PDF back. A page test can apply the
// print styles, but can't see pale ink, or what is lost when the mandate is split into sheets.
import assert from "node:assert/strict";
import { click, inPage, open, run, send } from "./support/chromium.mjs";
import { legibleSheets } from "./support/pdf.mjs";

const squeezed = (text) => text.normalize("NFKC").replace(/\s/g, "").toLowerCase();

async function expectPrinted(title, entryCount) {
  await inPage(() => window.print = () => window.hasPrinted = true);
  await click("Mandate");
  await click("Print");
  await inPage(() => window.hasPrinted);
  const read = (selector) => inPage(
    (selector) => [...document.querySelectorAll(selector)].map((it) => it.textContent),
    selector,
  );
  assert.equal((await read(".document :is(.groups, .stand-ins) li")).length, entryCount);
  const shown = await read(".document :is(h2, h3, h4, p, dd, li, td, .blanks span)");

  const { data } = await send("Page.printToPDF", { paperWidth: 8.27, paperHeight: 11.69 });
  const sheets = legibleSheets(Buffer.from(data, "base64")).map(squeezed);
  let paper = sheets.map((text, at) => {
    const footer = squeezed(`Page ${at + 1} of ${sheets.length}`);
    assert(text.includes(footer), `${title}: sheet ${at + 1} isn't numbered`);
    assert(text !== footer, `${title}: sheet ${at + 1} is blank`);
    return text.replace(footer, "");
  }).join("");

  // Each text is crossed off once, the longest first, since a short one may be part of another.
  for (const text of shown.sort((one, other) => other.length - one.length)) {
    assert(paper.includes(squeezed(text)), `${title}: this can't be read on the paper: ${text}`);
    paper = paper.replace(squeezed(text), "|");
  }
  console.log(`${title}: all of it is on ${sheets.length} numbered sheets`);
}

// Ten officers and eight bands, in each of which any five can sign. All are Trustees, so a way
// that asks for one has two choices, and has its groups listed in full.
function largestDraft(firstSeat) {
  const count = (size, make) => Array.from({ length: size }, (_, at) => make(at));
  const ways = count(4, () => ({ seats: [firstSeat, ...count(4, () => "anyone")] }));
  const offices = ["Trustee"];
  const officer = (at) => ({ id: `${at}`, name: `Officer ${at}`, island: "Norra", offices });
  return {
    details: { cooperative: "Ten Boats" },
    committee: { officers: count(10, officer) },
    instructions: count(8, (at) => ({
      id: `${at}`,
      limits: { start: "above", low: at, end: at < 7 ? "up_to" : "no_limit", high: at + 1 },
      rule: { ways, bars_relatives: false },
    })),
  };
}

// The same, with twelve more payees. Five officers have to sign by name, so those five and all the
// twelve use the stand-in, which is any five.
function largestDraftWithPayees(firstSeat) {
  const draft = largestDraft(firstSeat);
  const seats = ["0", "1", "2", "3", "4"].map((person) => ({ person }));
  for (const it of draft.instructions) {
    it.rule = { ...it.rule, ways: [{ seats }], aside: "connected", stand_in: it.rule.ways[0] };
  }

  draft.payees = Array.from({ length: 12 }, (_, at) => ({
    id: `boat ${at}`,
    name: `Boat ${at}`,
    connections: [`${at % 5}`, `${5 + Math.floor(at / 5)}`],
  }));
  return draft;
}

await run(async () => {
  await click("End instruction 1 at £500");
  for (const value of ["light", "dark"]) {
    const features = [{ name: "prefers-color-scheme", value }];
    await send("Emulation.setEmulatedMedia", { features });
    await expectPrinted(`The example, from a ${value} screen`, 18);
  }

  await open(largestDraft({ office: "Trustee" }));
  await expectPrinted("The largest mandate", 8 * 252);
  await open(largestDraftWithPayees({ office: "Trustee" }));
  await expectPrinted("The largest mandate with payees", 8 * (1 + 5 * 126 + 12 * 56));
  await open(largestDraft("anyone"));
  await expectPrinted("The largest mandate, in lines", 8);
  await open(largestDraftWithPayees("anyone"));
  await expectPrinted("The largest mandate with payees, in lines", 8 * (1 + 5 + 12));
});
