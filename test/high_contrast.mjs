#!/usr/bin/env node
// In a high-contrast theme, whatever she has picked can be read, and looks picked.
import assert from "node:assert/strict";
import { withTab } from "./lib/chromium.mjs";

// These two are as WCAG defines them.
function luminance(color) {
  const [red, green, blue] = color.map(it => it / 255).map(it => it <= 0.04045 ? it / 12.92 : ((it + 0.055) / 1.055) ** 2.4);
  return 0.2126 * red + 0.7152 * green + 0.0722 * blue;
}

function contrast(a, b) {
  const [first, second] = [luminance(a) + 0.05, luminance(b) + 0.05];
  return Math.max(first / second, second / first);
}

// Where each match is, and each run of words that shows in it.
function find(tab, selector) {
  return tab.run(selector => [...document.querySelectorAll(selector)].map(element => {
    const words = [], texts = document.createTreeWalker(element, NodeFilter.SHOW_TEXT);
    while (texts.nextNode()) {
      const node = texts.currentNode, range = new Range();
      range.selectNode(node);
      if (node.data.trim() && node.parentElement.checkVisibility({ visibilityProperty: true })) {
        words.push({ text: node.data, box: range.getBoundingClientRect().toJSON() });
      }
    }

    return { box: element.getBoundingClientRect().toJSON(), words };
  }), selector);
}

// Reads each match's words from the screen, with the pointer away and then over it.
async function expectReadable(tab, selector, theme) {
  const read = [];
  for (const { box, words } of await find(tab, selector)) {
    for (const [x, y] of [[0, 0], [box.x + box.width / 2, box.y + box.height / 2]]) {
      await tab.pointAt(x, y);
      for (const word of words) {
        const [ground, ...inks] = await tab.colorsIn(word.box);
        const best = Math.max(1, ...inks.map(ink => contrast(ink, ground)));
        assert(best >= 4.5, `"${word.text}" has a contrast of ${best.toFixed(2)} in the ${theme} theme`);
      }
    }

    read.push(...words.map(word => word.text));
  }

  return read;
}

async function mainColors(tab, selector) {
  const colors = [];
  for (const { box } of await find(tab, selector)) colors.push((await tab.colorsIn(box))[0]);
  return colors;
}

async function mainColor(tab, selector) {
  return (await mainColors(tab, selector))[0];
}

function forceColors(tab, theme) {
  return tab.setMedia({ "forced-colors": "active", "prefers-color-scheme": theme });
}

// Whatever the page marks as picked is tried, so a control that's added later is covered too.
async function expectAllReadable(tab, theme) {
  const swatches = "[aria-pressed=true]:not(.dimmed) .swatch, .choice .swatch, .ink";
  await tab.setMedia({});
  await tab.settle();
  const ordinary = await mainColors(tab, swatches);
  await forceColors(tab, theme);
  const read = await expectReadable(tab, "[aria-pressed=true], [aria-selected=true]", theme);
  assert.deepEqual(await mainColors(tab, swatches), ordinary, `swatches should keep their colors in the ${theme} theme`);
  return read;
}

for (const theme of ["dark", "light"]) {
  await withTab([], async tab => {
    await tab.visit("/");
    for (const name of ["Next grain", "Orielite", "Measure it myself", "Gold", "No stripes"]) await tab.click(name);
    const gold = await mainColor(tab, ".choice[aria-pressed=true] .swatch");
    await forceColors(tab, theme);

    assert.deepEqual(
      await expectReadable(tab, ".panel [aria-pressed=true]", theme),
      ["Gold", "No stripes", "Orielite", "Gold · no stripes · dark near 35°", "Or 1"],
    );

    for (const kind of ["[aria-label=Color] .choice", "[aria-label=Stripes] .choice", ".species"]) {
      const picked = await mainColor(tab, `${kind}[aria-pressed=true]`);
      const other = await mainColor(tab, `${kind}[aria-pressed=false]`);
      assert(contrast(picked, other) >= 3, `the picked ${kind} should stand out in the ${theme} theme`);
    }

    for (const kind of [".choice", ".species"]) {
      assert.deepEqual(await mainColor(tab, `${kind}[aria-pressed=true] .swatch`), gold);
    }

    // The picked mineral is now ruled out, and so dimmed.
    for (const name of ["Blue", "Plain light"]) await tab.click(name);
    assert((await expectAllReadable(tab, theme)).includes("Ruled out by color"));
    assert.deepEqual(await mainColor(tab, ".dimmed[aria-pressed=true] .swatch"), gold);
    for (const name of ["Map", "History"]) {
      await tab.click(name);
      assert((await expectAllReadable(tab, theme)).includes(name));
    }
  });
}
