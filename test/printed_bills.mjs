#!/usr/bin/env node
// Prints to PDF from the built site, and reads each page's text, including any that's covered up.
import assert from "node:assert/strict";
import { withTab } from "./support/chromium.mjs";
import { pageTexts } from "./support/pdf_text.mjs";

const threeFlats = {
  expenses: "Maintenance ₹10,000 shared by area",
  flats: "A-101 Kulkarni, 600 sq ft\nA-102 Shah, 400 sq ft\nB-101 Desai, 1,000 sq ft",
  accounts: "A-102 owes ₹75,000\nB-101 paid ₹500, cheque 104233",
};

// A page's text is cut wherever the font changes, as it may after "₹".
async function printed(tab) {
  return pageTexts(await tab.print()).map((text) => text.replaceAll("₹ ", "₹"));
}

async function printBills(tab) {
  await tab.click("Print bills");
  await tab.waitFor(`document.querySelector(".print-run")`);
  return printed(tab);
}

async function openBill(tab, flat) {
  await tab.click(flat);
  await tab.waitFor(`document.querySelector(".preview [aria-label='Bill for ${flat}']")`);
}

function flatsOn(page) {
  return [...new Set(page.match(/[AB]-\d{3}/g))];
}

async function firstBillIsAlone(tab, openFlat) {
  await tab.open(threeFlats);
  if (openFlat) await openBill(tab, openFlat);
  const pages = await printBills(tab);
  assert.equal(pages.length, 3);
  assert.match(pages[0], /Kulkarni.*₹3,000\.00/);
  assert.doesNotMatch(pages[0], /A-102|B-101|Shah|Desai|75,000|77,000|4,500/);
}

async function summaryStillPrints(tab) {
  await tab.open(threeFlats);
  await printBills(tab);
  await tab.click("Close");
  await tab.waitFor(`!document.querySelector(".print-run")`);
  const pages = await printed(tab);
  assert.equal(pages.length, 1);
  assert.match(pages[0], /Summary of charges.*A-101 Kulkarni.*A-102 Shah.*B-101 Desai/);
}

async function exampleHasOneFlatToAPage(tab) {
  await tab.open();
  const flats = (await printBills(tab)).map(flatsOn);
  assert.deepEqual(flats.map((onPage) => onPage.length), Array(27).fill(1));
  assert.equal(new Set(flats.flat()).size, 27);
}

// Each household's name, arrears, balance and note have its door's number in them, so they show
// whose they are wherever they turn up.
function society(flatCount, expenseCount) {
  const doors = Array.from({ length: flatCount }, (_, at) => 101 + at);
  return {
    expenses: Array(expenseCount).fill("Lift ₹1,000 per flat").join("\n"),
    flats: doors.map((door) => `A-${door} Family${door}, 500 sq ft`).join("\n"),
    accounts: doors.map((door) => `A-${door} owes ₹77,${door}, note${door}`).join("\n"),
  };
}

function doorsOn(page) {
  return [...new Set(page.match(/(?<=A-|Family|\d,|note)1\d\d/g))];
}

// A PDF has its text in the order that it's painted, which needn't be the order that it's read in.
function characters(text) {
  return [...text.replace(/\s/g, "")].sort().join("");
}

// The pages have the bills in turn, each from its masthead on, and nothing besides.
async function pagesHoldJustTheirBills(tab, { flatCount, expenseCount, width, openFlat }) {
  const screen = { width, height: 900, deviceScaleFactor: 1, mobile: false };
  await tab.send("Emulation.setDeviceMetricsOverride", screen);
  await tab.open(society(flatCount, expenseCount));
  if (openFlat) {
    await openBill(tab, openFlat);
    assert.deepEqual(doorsOn((await printed(tab)).join(" ")), [openFlat.slice(2)]);
  }

  const pages = await printBills(tab);
  const bills = await tab.run(`[...document.querySelectorAll(".leaf .bill")]
    .map((bill) => bill.innerText)`);
  const printedBills = [];
  for (const page of pages) {
    const isNext = page.includes("Maintenance bill");
    printedBills.push(isNext ? page : `${printedBills.pop()} ${page}`);
  }

  assert.equal(printedBills.length, flatCount);
  printedBills.forEach((text, at) => {
    assert.deepEqual(doorsOn(text), [`${101 + at}`]);
    assert.equal(characters(text), characters(bills[at]));
  });
}

await withTab(process.env.SITE, async (tab) => {
  await firstBillIsAlone(tab);
  await firstBillIsAlone(tab, "A-102");
  await summaryStillPrints(tab);
  await exampleHasOneFlatToAPage(tab);

  // With 60 flats the summary runs over several pages, and with 30 expenses each bill does.
  for (const [flatCount, expenseCount] of [[2, 1], [60, 1], [3, 30]]) {
    for (const width of [1400, 390]) {
      for (const openFlat of [null, "A-102"]) {
        const session = { flatCount, expenseCount, width, openFlat };
        await pagesHoldJustTheirBills(tab, session).catch((cause) => {
          throw new Error(`A bill isn't printed alone with ${JSON.stringify(session)}`, { cause });
        });
      }
    }
  }
});
