#!/usr/bin/env node
// Types in the built site, and checks how much work each key causes. Work is counted in calls of
// functions, since unlike time, that's the same however fast or busy the machine is.
import assert from "node:assert/strict";
import { withTab } from "./support/chromium.mjs";

// Each wing has 20 floors of 8 flats.
function society(wings) {
  const names = [...wings].flatMap((wing) =>
    Array.from({ length: 160 }, (_, at) => `${wing}-${Math.floor(at / 8) + 1}0${(at % 8) + 1}`));
  const items = Array.from({ length: 30 }, (_, at) => `Item ${at + 1}`);
  return {
    expenses: items.map((item) => `${item} ₹1,00,000 shared by area`).join("\n"),
    flats: names.map((name, at) => `${name} Shah, ${400 + (at % 600)} sq ft, 1 parking`).join("\n"),
    accounts: names.map((name) => `${name} paid ₹500`).join("\n"),
  };
}

// Adds a last line to a part, which begins with `start`. Then it types `keys`, and returns the line
// as it was after each one, and the calls that it took.
async function typeLine(tab, part, start, keys) {
  await tab.click(part[0].toUpperCase() + part.slice(1));
  await tab.waitFor(`document.getElementById("${part}")`);
  await tab.run(`{
    const field = document.getElementById("${part}");
    field.focus();
    field.selectionStart = field.value.length;
  }`);
  await tab.send("Input.insertText", { text: `\n${start}` });
  await tab.drawn();
  await tab.takeCalls();

  const typed = [];
  let line = start;
  for (const key of keys) {
    await tab.press(key);
    line += key;
    typed.push({ line, calls: await tab.takeCalls() });
    assert.equal(await tab.run(`document.querySelector(".current .words").textContent`), line);
  }

  return typed;
}

// Until it has an area, the line changes no bill, and nor does a remark.
async function nameCostsNoMoreThanRemark(tab, wings) {
  await tab.open(society(wings));
  const [remark] = await typeLine(tab, "flats", "# ", "T");
  for (const { line, calls } of await typeLine(tab, "flats", "J-101 ", "Ramachandran Iyer")) {
    assert(calls <= remark.calls * 1.05, `“${line}” took ${calls} calls, a remark ${remark.calls}`);
  }
}

await withTab(process.env.SITE, async (tab) => {
  await tab.startCounting();
  for (const wings of ["AB", "ABCDEFGH"]) await nameCostsNoMoreThanRemark(tab, wings);
});
