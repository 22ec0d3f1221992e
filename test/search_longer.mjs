#!/usr/bin/env node
// How Search longer looks once the pin button has been pressed. inspector.tests has the tips, the
// pins and the steps for Undo that the same presses give.
import assert from "node:assert/strict";
import { test } from "node:test";
import { onNewPage } from "./support/page.mjs";

const channel = "T1 2.8 mm channel";
const fullStrength = { isDisabled: false, opacity: "1", hasSpinner: false };

async function expectLook(page, look) {
  assert.deepEqual(await page.lookOf("Search longer"), look);
}

function untilPinIs(page, pressed) {
  return page.until("the pin", ({ control }, it) => control("Pin").ariaPressed === it, pressed);
}

async function pinChannel(page) {
  await page.click(channel);
  await page.click("Pin");
  await untilPinIs(page, "true");
}

for (const press of ["click", "tap", "pressEnterOn"]) {
  const isPhone = press === "tap";
  test(`it's at full strength after a pin and a release: ${press}`, () => onNewPage(async page => {
    await expectLook(page, fullStrength);
    await (isPhone ? page.tap(channel) : page.click(channel));
    for (const pressed of ["true", "false"]) {
      await page[press]("Pin");
      await untilPinIs(page, pressed);
      await page.finishSearch();
      await expectLook(page, fullStrength);
    }
  }, { isPhone }));
}

test("it's at full strength after a typed place, and what follows", () => onNewPage(async page => {
  await page.click(channel);
  await page.type("X", "0.00");
  for (const names of [["Pin"], ["Undo"], ["Add Suction"], ["Concept sheet", "Workbench"]]) {
    for (const name of names) await page.click(name);
    await expectLook(page, fullStrength);
  }
}));

for (const isPinned of [false, true]) {
  const tip = isPinned ? "a tip with a pin" : "a new page";
  test(`it has a spinner, undimmed, just while it searches ${tip}`, () => onNewPage(async page => {
    if (isPinned) await pinChannel(page);
    const busy = await page.lookWhenBusy("Search longer");
    assert.deepEqual(busy, { ...fullStrength, hasSpinner: true });
    await page.until("the notice", () => document.querySelector(".toast") !== null);
    await expectLook(page, fullStrength);
  }));
}

test("it's like any disabled button on an empty tube, until Undo", () => onNewPage(async page => {
  await pinChannel(page);
  for (const name of ["Start from", "Empty tube", "Replace"]) await page.click(name);
  await expectLook(page, { isDisabled: true, opacity: "0.45", hasSpinner: false });
  await page.click("Undo");
  await expectLook(page, fullStrength);
}));

test("it's at full strength after a double click on the pin button", () => onNewPage(async page => {
  await page.click(channel);
  await page.click("Pin", 2);
  await expectLook(page, fullStrength);
}));
