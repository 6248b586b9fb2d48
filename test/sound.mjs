#!/usr/bin/env node
// Checks that the game makes sounds just when its Mute button is off. A page test can't tell a tone
// from silence, so this drives Chromium itself.
import assert from "node:assert/strict";
import { button, openWindow, withChromium } from "./chromium.mjs";

const mute = `document.querySelector("[aria-label=Mute]")`;
const hasGuest = `!!document.querySelector(".ooze .dial")`;
const countTones = `{
  window.tones = 0;
  const start = OscillatorNode.prototype.start;
  OscillatorNode.prototype.start = function (at) {
    if (this.context.state === "running") tones += 1;
    start.call(this, at);
  };
}`;

// A browser allows sound only after a click that it takes for a person's.
async function click(tab, target) {
  await tab.until(`!!${target}`);
  await tab.command("Runtime.evaluate", { expression: `${target}.click()`, userGesture: true });
}

async function setMuted(tab, isMuted) {
  await tab.until(`!!${mute}`);
  if ((await tab.ask(`${mute}.ariaPressed`)) !== `${isMuted}`) await click(tab, mute);
}

// `switchedIn` is the tab whose Mute button is pressed during a pause.
async function checkDay(send, address, startsMuted, switchedIn) {
  const other = await openWindow(send, address);
  await setMuted(other, startsMuted);
  const game = await openWindow(send, address);
  await game.until(`${mute}?.ariaPressed === "${startsMuted}"`);
  await game.ask(countTones);
  await click(game, button("Open for the day"));
  await click(game, `document.querySelector("[aria-label=Pause]")`);

  const isMuted = switchedIn === "neither" ? startsMuted : !startsMuted;
  await setMuted(switchedIn === "other" ? other : game, isMuted);
  await game.until(`${mute}.ariaPressed === "${isMuted}"`);
  await click(game, button("Carry on"));

  // The first guest chirps as it sits down.
  await game.until(hasGuest);
  const isSilent = (await game.ask("tones")) === 0;
  assert.equal(isSilent, isMuted, JSON.stringify({ startsMuted, switchedIn, isSilent }));
  for (const tab of [game, other]) await tab.command("Page.close");
}

await withChromium(async (send, address) => {
  for (const startsMuted of [false, true]) {
    for (const switchedIn of ["neither", "same", "other"]) {
      await checkDay(send, address, startsMuted, switchedIn);
    }
  }
});
