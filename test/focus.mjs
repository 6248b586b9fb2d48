#!/usr/bin/env node
// Checks that the game pauses, and lets go of the nectar, when another window takes the focus while
// the page stays in view. A page test can't take the focus away, so this drives Chromium itself.
import assert from "node:assert/strict";
import { setTimeout as sleep } from "node:timers/promises";
import { button, openWindow, withChromium } from "./chromium.mjs";

const isPaused = `!!document.querySelector("[aria-label=Paused]")`;
const isOozing = `!!document.querySelector(".ooze[aria-pressed=true]")`;
const newFrame = `document.body.appendChild(document.createElement("iframe"))`;
const clock = `document.querySelector("[role=timer]").textContent`;

async function checkPause(send, address) {
  const game = await openWindow(send, address);

  // The second time shows that the game goes on watching after a pause.
  for (const label of ["Open for the day", "Carry on"]) {
    await game.ask("window.focus()");
    await game.until(`document.hasFocus() && !!${button(label)}`);
    await game.ask(`${button(label)}.click()`);
    await game.until(`!!document.querySelector(".phase-playing")`);
    assert.equal(await game.ask(isOozing), false);
    await game.command("Input.dispatchKeyEvent", { type: "keyDown", key: "1", code: "Digit1" });
    await game.until(`${isOozing} && !${isPaused}`);

    // Headless windows all have the focus at once, so the one that takes it is a frame's.
    await game.ask(`${newFrame}.contentWindow.focus()`);
    await game.until(`${isPaused} && !${isOozing}`);
    assert.equal(await game.ask("document.visibilityState"), "visible");
    const stoppedAt = await game.ask(clock);
    await sleep(1500);
    assert.equal(await game.ask(clock), stoppedAt);
  }
}

await withChromium(checkPause);
