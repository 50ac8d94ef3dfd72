#!/usr/bin/env node
// Types in the built site, and checks how much work each key causes. Work is counted in calls of
// functions, since unlike time, that's the same however fast or busy the machine is.
import assert from "node:assert/strict";
import { withTab } from "./support/chromium.mjs";

// Each wing has 20 floors of 8 flats.
function society(wings) {
  const names = [...wings].flatMap((wing) =>
    Array.from({ length: 160 }, (_, at) => `${wing}-${Math.floor(at / 8) + 1}0${(at % 8) + 1}`));
  const items = Array.from({ length: 30 }, (_, at) => `Item ${at + 1}`);
  return {
    expenses: items.map((item) => `${item} ₹1,00,000 shared by area`).join("\n"),
    flats: names.map((name, at) => `${name} Shah, ${400 + (at % 600)} sq ft, 1 parking`).join("\n"),
    accounts: names.map((name) => `${name} paid ₹500`).join("\n"),
  };
}

// Adds a last line to a part, which begins with `start`. Then it types `keys`, and returns for
// each one the line that it made, the calls that it took, and whether the line was accepted before
// it and after.
async function typeLine(tab, part, start, keys) {
  await tab.click(part[0].toUpperCase() + part.slice(1));
  await tab.waitFor(`document.getElementById("${part}")`);
  await tab.run(`{
    const field = document.getElementById("${part}");
    field.focus();
    field.selectionStart = field.value.length;
  }`);
  await tab.send("Input.insertText", { text: `\n${start}` });
  await tab.drawn();
  await tab.takeCalls();

  const accepted = () => tab.run(`document.querySelector(".current").matches(".is-understood")`);
  const typed = [];
  let line = start;
  for (const key of keys) {
    const wasAccepted = await accepted();
    await tab.press(key);
    line += key;
    typed.push({ line, calls: await tab.takeCalls(), wasAccepted, isAccepted: await accepted() });
    assert.equal(await tab.run(`document.querySelector(".current .words").textContent`), line);
  }

  return typed;
}

// Lines of each part, which go through being flagged in several ways, and accepted.
const lines = {
  expenses: ["Gate ₹900 shared equally", "# Monthly"],
  flats: [
    "J-101 Ramachandran Iyer, 600 sq ft, 1 parking",
    "A-101 Rao, 600 sq ft",
    "J-102/103, 900",
    "7, wing J, 50, 2nd floor",
    "# Tower of shops",
  ],
  accounts: ["A-101 paid ₹500, cash", "Interest 9% a year for 1 month", "# March"],
};

// A flat that's left out changes no bill, and nor does a remark. So their keys cost the same.
async function leftOutCostsNoMoreThanRemark(tab, wings, texts) {
  await tab.open(society(wings));
  for (const text of texts) {
    const [remark] = await typeLine(tab, "flats", "# ", "T");
    const typed = await typeLine(tab, "flats", "", text);
    for (const { line, calls } of typed.filter((key) => !key.wasAccepted && !key.isAccepted)) {
      const counts = `“${line}” took ${calls} calls, and a remark ${remark.calls}`;
      assert(calls <= remark.calls * 1.01, counts); // The 1% is for the line itself, and its flag.
    }
  }
}

// Expenses go by the listed flats, and Accounts by just their numbers. Nothing else in one part has
// a bearing on how another is read.
function mayBearOn(other, part, { wasAccepted, isAccepted }) {
  if (part !== "flats") return false;
  return other === "expenses" ? wasAccepted || isAccepted : wasAccepted !== isAccepted;
}

// One part is padded with spaces, until reading it is far more work than all the rest of a key. So
// a key's calls show whether that part was read again.
async function isReadOnlyWhenNeeded(tab, padded) {
  const sheet = {
    expenses: "Maintenance ₹10,000 shared by area",
    flats: "A-101 Kulkarni, 600 sq ft",
    accounts: "A-101 owes ₹90",
  };
  sheet[padded] += " ".repeat(20_000);
  await tab.open(sheet);
  const [reading] = await typeLine(tab, padded, "# ", "T");
  for (const part of Object.keys(lines).filter((part) => part !== padded)) {
    for (const text of lines[part]) {
      for (const key of await typeLine(tab, part, "", text)) {
        const wasRead = key.calls > reading.calls / 2;
        if (!mayBearOn(padded, part, key)) assert(!wasRead, `“${key.line}” read ${padded} again`);
        if (part === "flats" && key.wasAccepted !== key.isAccepted) {
          assert(wasRead, `“${key.line}” changed the listed flats, but didn't read ${padded}`);
        }
      }
    }
  }
}

await withTab(process.env.SITE, async (tab) => {
  await tab.startCounting();
  for (const part of Object.keys(lines)) await isReadOnlyWhenNeeded(tab, part);
  await leftOutCostsNoMoreThanRemark(tab, "AB", lines.flats);
  await leftOutCostsNoMoreThanRemark(tab, "ABCDEFGH", ["J-101 Ramachandran Iyer"]);
});
