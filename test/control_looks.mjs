#!/usr/bin/env node
// Presses every kind of button, and reads the look of every control after each press. A look may
// depend on the control's own state, and never on what was pressed earlier.
import assert from "node:assert/strict";
import { onNewPage } from "./support/page.mjs";

// A name is a control to click, and a pair is a field and what to type in it. The tour is made
// twice, so each control is seen again after every button has been pressed.
const tour = [
  ["Search longer", "Flip left-right", "Flip top-bottom", "Undo", "Redo", "Keep"],
  ["Add Suction", "Start from", "Slim bronchoscope", "Cancel"],
  ["Start from", "Slim bronchoscope", "Keep and replace"],
  ["Swap to 2.0 mm channel", "Remove L1 Hotaru Slim"],
  ["New part", ["Name", "Spot"], "Rectangle", "Round", ["Diameter", "1"], "Save part"],
  ["Edit Spot", "Cancel", "Delete Spot", "Delete"],
  ["Rules", "Drop WU at the top rim", "Add rule", "Target and walls", "Parts"],
  ["C1 Hitomi Nano", "Pin", "T1 2.0 mm channel", "Remove", "Release 1 pin"],
  ["Concept sheet", "Download drawing", "Print or save as PDF", "Tag", "Part", "X", "Y"],
  ["Shortlist (2)", "Discard", "Put back", "Open", "Replace"],
  ["Shortlist (2)", "Discard", "Dismiss", "Discard", "Workbench"],
  ["Start from", "Transnasal gastroscope", "Start from", "Magnifying colonoscope"],
  ["Start from", "Two-channel therapeutic", "Start from", "Empty tube"],
  ["Start from", "Routine gastroscope"],
].flat();

// Runs in the page. The pointer and the focus may restyle a control for as long as they're on it.
function readControls({ controls, nameOf, lookOf }) {
  const telling = /^(class|disabled|aria-(busy|expanded|invalid|pressed|selected|sort))$/;
  const stateOf = element => element.tagName + [...element.attributes]
    .filter(({ name }) => telling.test(name))
    .map(({ name, value }) => `[${name}=${value}]`)
    .join("");
  const pathOf = element => element ? `${pathOf(element.parentElement)} ${stateOf(element)}` : "";

  return controls().map(element => {
    const look = lookOf(element);
    const { color, backgroundColor, borderColor, boxShadow, filter, cursor, pointerEvents } =
      getComputedStyle(element);
    return {
      name: nameOf(element),
      isButton: element.matches("button"),
      isBusy: element.ariaBusy === "true",
      isAttended: element.matches(":hover, :focus"),
      state: pathOf(element),
      look,
      paint: { color, backgroundColor, borderColor, boxShadow, filter, cursor, pointerEvents },
    };
  });
}

// Buttons whose names begin alike, such as the catalog's, count as one kind.
const kindOf = name => name.split(" ")[0];

await onNewPage(async page => {
  const firstLooks = new Map();
  const kinds = new Set();

  async function checkControls(when) {
    for (const control of await page.run(readControls)) {
      const { name, state, look, paint } = control;
      const expectSame = (seen, right) => assert.deepEqual(
        { name, when, ...seen },
        { name, when, ...right },
      );

      if (control.isButton) {
        if (!look.isDisabled) kinds.add(kindOf(name));
        const opacity = look.isDisabled ? "0.45" : "1";
        expectSame(look, { ...look, opacity, hasSpinner: control.isBusy });
      }

      if (control.isAttended) continue;
      const key = `${name} in ${state}`;
      if (!firstLooks.has(key)) firstLooks.set(key, { ...look, ...paint });
      expectSame({ ...look, ...paint }, firstLooks.get(key));
    }
  }

  await checkControls("on a new page");
  for (const step of [...tour, ...tour]) {
    await (Array.isArray(step) ? page.type(...step) : page.click(step));
    await checkControls(`after ${step}`);
  }

  const pressed = new Set(tour.filter(step => !Array.isArray(step)).map(kindOf));
  assert.deepEqual([...kinds].filter(kind => !pressed.has(kind)), [], "The tour misses a button");
});
