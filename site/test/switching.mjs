#!/usr/bin/env node
// Types in each field of the built page, and switches to another tab halfway. Chromium then tells
// the field that it has been changed and left, which a page test's `hide` doesn't.
import assert from "node:assert/strict";
import { click, inPage, nextFrame, open, press, run, send, type } from "./support/chromium.mjs";

// No field is left to its default, so this is the same once the form has saved it.
const draft = {
  details: { cooperative: "Yasawa", bank: "", account: "", currency: "$", home_island: "Naviti" },
  committee: {
    officers: ["Ana", "Bo"].map((name) => ({ id: name, name, island: "Naviti", offices: [] })),
    ties: [],
  },
  instructions: [{
    id: "small",
    limits: { start: "from", low: 1, end: "up_to", high: 500 },
    rule: { ways: [{ seats: ["anyone", "anyone"] }], bars_relatives: false, aside: "nobody" },
  }],
  payees: [],
};

// Each has a way to reach it, and a selector for its fields.
const places = {
  "the account's details": [() => click("Officers"), ".fields input"],
  "an officer": [() => press("[aria-label='Change Ana']"), "dialog input"],
  "a payee": [() => click("Add payee"), "dialog input:not([type=checkbox])"],
  "a limit": [() => click("Instructions"), ".amount input"],
  "a payment": [() => click("Try a payment"), ".cheque input"],
};

// What's typed before the switch and after it, and the key that ends it.
const typings = [
  ["Ice ", "plant", "Tab"], ["1,", "500", "Enter"], ["15", "x", "Tab"], ["15", "", "Enter"],
];

const saved = () => inPage(() => localStorage.getItem("mandate"));

async function shown() {
  await nextFrame();
  return inPage(() => ({
    text: document.body.innerText,
    fields: [...document.querySelectorAll("input")].map((it) => [it.value, it.selectionStart]),
    focus: [...document.querySelectorAll("input")].indexOf(document.activeElement),
  }));
}

// Gives what was saved while the page was hidden.
async function lookAway() {
  const { targetId } = await send("Target.createTarget", { url: "about:blank" });
  await inPage(() => document.hidden && !document.hasFocus());
  const meanwhile = await saved();
  await send("Page.bringToFront");
  await inPage(() => !document.hidden && document.hasFocus());
  await send("Target.closeTarget", { targetId });
  return meanwhile;
}

async function strike(key) {
  const keys = { key, ...{ Tab: { windowsVirtualKeyCode: 9 }, Enter: { text: "\r" } }[key] };
  for (const type of ["keyDown", "keyUp"]) await send("Input.dispatchKeyEvent", { type, ...keys });
}

// Types in the nth field of a place, and gives all that came of it, or null if there's none.
async function enter([reach, selector], nth, [start, rest, ending], looksAway) {
  await open(draft);
  await reach();
  const [isThere] = await inPage(([selector, nth]) => {
    const fields = document.querySelectorAll(selector);
    fields[nth]?.setAttribute("data-tried", "");
    return fields.length > 0 && [nth < fields.length];
  }, [selector, nth]);
  if (!isThere) return null;

  await type("[data-tried]", start);
  if (looksAway) await lookAway();
  const halfway = await shown();
  if (rest) await send("Input.insertText", { text: rest });
  await strike(ending);
  return { halfway, atLast: await shown(), saved: JSON.parse(await saved()) };
}

await run(async () => {
  for (const [title, place] of Object.entries(places)) {
    for (const typing of typings) {
      for (let nth = 0, steady; steady = await enter(place, nth, typing, false); nth++) {
        const what = `${title}, field ${nth + 1}: ${typing.join(" | ")}`;
        assert.deepEqual({ what, ...await enter(place, nth, typing, true) }, { what, ...steady });
      }
    }
    console.log(`A look at another tab changes nothing that's typed for ${title}`);
  }

  await open(draft);
  await type("#cooperative", "Reef ");
  assert.equal(JSON.parse(await lookAway()).details.cooperative, "Reef");
  console.log("What has been typed is saved meanwhile");
});
