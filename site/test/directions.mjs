#!/usr/bin/env node
// Reads the built page from left to right, by where Chromium draws each letter. A page test sees
// the order that text is stored in, which needn't be that one if a name runs from right to left.
import assert from "node:assert/strict";
import { click, inPage, nextFrame, open, press, run, send, type } from "./support/chromium.mjs";

// Each run of text under the selector, from left to right, without its spaces.
const drawn = (selector) => inPage((selector) => {
  // A select's options and a field's text have no boxes to measure, so each is copied to one.
  const copies = [...document.querySelectorAll("option, input:not([type])")].map((it) => {
    const copy = document.body.appendChild(document.createElement("p"));
    copy.textContent = it.matches("option") ? it.textContent : it.value;
    copy.style.direction = getComputedStyle(it).direction;
    return copy;
  });

  const blocks = new Map();
  for (const root of document.querySelectorAll(selector)) {
    const walker = document.createTreeWalker(root, NodeFilter.SHOW_TEXT);
    for (let node; node = walker.nextNode();) {
      let block = node.parentElement;
      while (getComputedStyle(block).display === "inline") block = block.parentElement;

      // An avatar's initials are no name, and what's only for a screen reader isn't drawn.
      if (block.closest("[aria-hidden=true], form :is([aria-live], [role=status])")) continue;
      blocks.set(block, [...blocks.get(block) ?? [], node]);
    }
  }

  for (const block of blocks.keys()) block.style.whiteSpace = "nowrap";
  const texts = [...blocks.values()].map((nodes) => nodes
    .flatMap((node) => [...node.data.matchAll(/[^\s\p{C}]/gu)].map(({ 0: letter, index }) => {
      const range = new Range();
      range.setStart(node, index);
      range.setEnd(node, index + letter.length);
      return { letter, box: range.getBoundingClientRect() };
    }))
    .filter(({ box }) => box.height > 0)
    .sort((one, other) => one.box.left + one.box.right - other.box.left - other.box.right)
    .map(({ letter }) => letter)
    .join(""));
  for (const block of blocks.keys()) block.style.whiteSpace = "";
  for (const copy of copies) copy.remove();
  return texts.filter((text) => text !== "");
}, selector);

const squeezed = (text) => text.replace(/[\s\p{C}]/gu, "");
const backward = (name) => [...squeezed(name)].reverse().join("");
const setMedia = (media) => send("Emulation.setEmulatedMedia", { media });

const anyAmount = { start: "from", low: 1, end: "no_limit", high: 0 };
const anyTwo = { seats: ["anyone", "anyone"] };

async function expectBoatAmongThePayees() {
  const names = ["محمد علي", "حسن أحمد", "فاطمة سعيد", "ليلى عمر", "يوسف خالد"];
  const boat = "نجمة البحر";
  const officers = names.map((name) => ({ id: name, name, island: "Naviti", offices: [] }));
  const rule = { ways: [anyTwo], bars_relatives: false, aside: "connected" };
  await open({
    details: { cooperative: "Yasawa Fishers", home_island: "Naviti" },
    committee: { officers },
    instructions: [{ id: "all", limits: anyAmount, rule }],
    payees: [{ id: "boat", name: boat, connections: [names[0]] }],
  });

  const [first, second, third, fourth, fifth] = names.map(backward);
  const sentence =
    `On a payment to ${first} or ${backward(boat)}, ${first}'s signature doesn't count.`;
  await click("Instructions");
  assert.equal((await drawn(".exception"))[0], squeezed(sentence));
  await click("Mandate");
  for (const media of ["print", "screen"]) {
    await setMedia(media);
    assert.equal((await drawn(".exception"))[0], squeezed(sentence));
    assert.deepEqual(
      await drawn(".line"),
      [squeezed(`Any two of ${first}, ${second}, ${third}, ${fourth} and ${fifth}`)],
    );
  }

  console.log("A boat with an Arabic name is among the payees, and its owner stands aside");
}

// It has warnings of each kind, and with `isFaulty`, blockers that name payees. `name` gives a
// different name for each number.
function draftWith(name, isFaulty) {
  const [chair, treasurer, member, vacant] = [8, 9, 10, 11].map((at) => ({ office: name(at) }));
  const held = [[chair], [treasurer, member], [member], [member], [member], [member]];
  const officers = held.map((seats, at) => ({
    id: `${at}`,
    name: name(at),
    island: name(at === 0 || at === 3 ? 12 : 13),
    offices: seats.map((seat) => seat.office),
  }));

  const rule = (ways, more) =>
    ({ ways: ways.map((seats) => ({ seats })), bars_relatives: false, ...more });
  const rules = [
    rule([anyTwo.seats], { aside: "families" }),
    rule(
      [[treasurer, member, member], [vacant], [chair, chair]],
      { aside: "connected", stand_in: anyTwo },
    ),
    rule([[{ person: "1" }, { person: "2" }, chair]], isFaulty && { aside: "connected" }),
    rule([[chair], [treasurer]], { aside: "connected" }),
  ];

  return {
    details: { cooperative: name(14), bank: name(15), home_island: name(12) },
    committee: { officers, ties: [{ one: "1", kinship: "cousin", other: "2" }] },
    instructions: rules.map((rule, at) => ({
      id: `${at}`,
      limits: {
        start: "above",
        low: 2000 * at,
        end: at < 3 ? "up_to" : "no_limit",
        high: 2000 * (at + 1),
      },
      rule,
    })),
    payees: [
      { id: "boat", name: name(6), connections: ["1", "2"] },
      { id: "shop", name: name(isFaulty ? 0 : 7), connections: isFaulty ? [] : ["0"] },
    ],
  };
}

// All that's drawn in each part of the form, in its dialogs and messages, and on paper.
async function tour(name) {
  const seen = [];
  async function look() {
    await nextFrame();
    seen.push(...await drawn("body"));
  }

  await open(draftWith(name, false));
  for (const step of ["Officers", "Instructions", "Mandate"]) await click(step).then(look);
  await inPage(() => document.querySelector(".document") !== null);
  await setMedia("print").then(look);
  await setMedia("screen");
  await click("Try a payment");
  for (const nth of [1, 2, 3]) {
    await press(`.island:last-of-type .signer:nth-child(${nth})`).then(look);
  }

  await open(draftWith(name, true));
  await press("#payees li button").then(look);
  await type("dialog input", name(1));
  await click("Save").then(look);
  await click("Remove payee").then(look);

  // With the home island left blank, removing the first officer fills it in.
  const draft = draftWith(name, false);
  draft.details.home_island = "";
  await open(draft);
  await press(".island button").then(look);
  for (const taken of [1, 6]) {
    await type("dialog input", name(taken));
    await click("Save").then(look);
  }

  await press("dialog [aria-label^='Remove: ']");
  for (const field of ["#offices", "#island"]) {
    await type(field, "");
    await send("Input.dispatchKeyEvent", { type: "keyDown", key: "ArrowDown" }).then(look);
  }

  await click("Remove officer").then(look);
  return seen;
}

const latin = (at) => `Q${"abcdefghijklmnop"[at]}q`;

// Takes the code of an alphabet's first letter, and gives two words for each number.
const words = (first) => (at) => String.fromCodePoint(first + at, first + 1, 32, first, first + 2);
const [arabic, hebrew, thaana, adlam] = [0x62a, 0x5d0, 0x780, 0x1e900].map(words);

// How each kind of name is typed, and how it reads from the left, if that isn't backward.
const kinds = {
  "Arabic": [arabic],
  "Hebrew, with a figure and a point at the end": [(at) => `${hebrew(at)} 2.`],
  "Thaana, with a figure at the start": [(at) => `7 ${thaana(at)}`],
  "Adlam": [adlam],
  "Arabic and then Latin": [(at) => `${arabic(at)} Ltd`, (at) => `Ltd${backward(arabic(at))}`],
  "Latin and then Arabic": [(at) => `MV ${arabic(at)}`, (at) => `MV${backward(arabic(at))}`],
  "Arabic, pasted with stray marks of direction": [(at) => `\u2069${arabic(at)}\u2067`],
  "Latin, pasted with a stray mark of direction": [(at) => `${latin(at)}\u202e`, latin],
};

async function expectNamesToKeepTheirPlaces() {
  const inLatin = await tour(latin);
  for (const [kind, [typed, read = (at) => backward(typed(at))]] of Object.entries(kinds)) {
    const expected = inLatin.map((text) => {
      return text.replace(/Q([a-p])q/g, (_, letter) => read(letter.charCodeAt(0) - 97));
    });

    // Offices are offered in the order of their letters, which isn't a matter of drawing.
    const [seen, wanted] = [await tour(typed), expected].map((texts) => texts.toSorted());
    const strays = seen.filter((text) => !wanted.includes(text));
    assert(strays.length === 0, `${kind}: ${strays.length} texts are misdrawn, as in ${strays[0]}`);
    assert.deepEqual(seen, wanted);
    console.log(`${kind}: ${seen.length} texts are drawn as they are with Latin names`);
  }
}

await run(async () => {
  await expectNamesToKeepTheirPlaces();
  await expectBoatAmongThePayees();
});
