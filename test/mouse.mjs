#!/usr/bin/env node
// Checks that the mouse can let go of a pitcher outside the window, and that a pitcher has no menu.
// A page test can't leave the window, so this drives Chromium itself.
import assert from "node:assert/strict";
import { button, openWindow, withChromium } from "./chromium.mjs";

const isOozing = `!!document.querySelector(".ooze[aria-pressed=true]")`;
const openMenu = `dispatchEvent(new MouseEvent("contextmenu", { cancelable: true }))`;

await withChromium(async (send, address) => {
  const game = await openWindow(send, address);
  const mouse = (type, x, y) =>
    game.command("Input.dispatchMouseEvent", { type, x, y, button: "left", clickCount: 1 });
  await game.until(`!!${button("Open for the day")}`);
  await game.ask(`${button("Open for the day")}.click()`);

  for (const selector of [".ooze", ".handle"]) {
    const target = `document.querySelector("${selector}")`;
    await game.until(`!!document.querySelector(".phase-playing") && !!${target}`);
    const box = JSON.parse(await game.ask(`JSON.stringify(${target}.getBoundingClientRect())`));
    await mouse("mousePressed", box.x + box.width / 2, box.y + box.height / 2);
    await game.until(isOozing);
    await mouse("mouseMoved", -40, -40);
    assert.equal(await game.ask(isOozing), true);
    await mouse("mouseReleased", -40, -40);
    await game.until(`!${isOozing}`);
    assert.equal(await game.ask(`${target}.${openMenu}`), false);
  }
});
