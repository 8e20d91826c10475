#!/usr/bin/env node
// Reads the built page from left to right, by where Chromium draws each letter. A page test sees
// the order that text is stored in, which needn't be that one if a name runs from right to left.
import assert from "node:assert/strict";
import { click, inPage, open, run, send } from "./support/chromium.mjs";

// Each run of text under the selector, from left to right, without its spaces.
const drawn = (selector) => inPage((selector) => {
  const blocks = new Map();
  for (const root of document.querySelectorAll(selector)) {
    const walker = document.createTreeWalker(root, NodeFilter.SHOW_TEXT);
    for (let node; node = walker.nextNode();) {
      let block = node.parentElement;
      while (getComputedStyle(block).display === "inline") block = block.parentElement;
      blocks.set(block, [...blocks.get(block) ?? [], node]);
    }
  }

  for (const block of blocks.keys()) block.style.whiteSpace = "nowrap";
  const texts = [...blocks.values()].map((nodes) => nodes
    .flatMap((node) => [...node.data.matchAll(/[^\s\p{C}]/gu)].map(({ 0: letter, index }) => {
      const range = new Range();
      range.setStart(node, index);
      range.setEnd(node, index + letter.length);
      return { letter, box: range.getBoundingClientRect() };
    }))
    .filter(({ box }) => box.height > 0)
    .sort((one, other) => one.box.left + one.box.right - other.box.left - other.box.right)
    .map(({ letter }) => letter)
    .join(""));
  for (const block of blocks.keys()) block.style.whiteSpace = "";
  return texts.filter((text) => text !== "");
}, selector);

const squeezed = (text) => text.replace(/[\s\p{C}]/gu, "");
const backward = (name) => [...squeezed(name)].reverse().join("");
const setMedia = (media) => send("Emulation.setEmulatedMedia", { media });

const anyAmount = { start: "from", low: 1, end: "no_limit", high: 0 };
const anyTwo = { seats: ["anyone", "anyone"] };

async function expectBoatAmongThePayees() {
  const names = ["محمد علي", "حسن أحمد", "فاطمة سعيد", "ليلى عمر", "يوسف خالد"];
  const boat = "نجمة البحر";
  const rule = { ways: [anyTwo], bars_relatives: false, aside: "connected" };
  await open({
    details: { cooperative: "Yasawa Fishers", home_island: "Naviti" },
    committee: { officers: names.map((name) => ({ id: name, name, island: "Naviti", offices: [] })) },
    instructions: [{ id: "all", limits: anyAmount, rule }],
    payees: [{ id: "boat", name: boat, connections: [names[0]] }],
  });

  const [first, second, third, fourth, fifth] = names.map(backward);
  const sentence = `On a payment to ${first} or ${backward(boat)}, ${first}'s signature doesn't count.`;
  await click("Instructions");
  assert.equal((await drawn(".exception"))[0], squeezed(sentence));
  await click("Mandate");
  for (const media of ["print", "screen"]) {
    await setMedia(media);
    assert.equal((await drawn(".exception"))[0], squeezed(sentence));
    assert.deepEqual(
      await drawn(".line"),
      [squeezed(`Any two of ${first}, ${second}, ${third}, ${fourth} and ${fifth}`)],
    );
  }

  console.log("A boat with an Arabic name is among the payees, and its owner stands aside");
}

await run(async () => {
  await expectBoatAmongThePayees();
});
