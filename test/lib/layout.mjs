// What has to hold of the page's layout, at any font size up to 24 and in any window from 360 wide.

// This runs in the page.
function measure() {
  const all = (selector, root = document) => [...root.querySelectorAll(selector)];
  const box = (element) => element.getBoundingClientRect();
  const boxes = (selector, root) => all(selector, root).map(box);
  const overlap = (a, b) => a.left < b.right && b.left < a.right && a.top < b.bottom && b.top < a.bottom;
  const isWithin = (a, b, border = -0.5) =>
    a.left >= b.left + border && a.right <= b.right - border && a.top >= b.top + border && a.bottom <= b.bottom - border;

  // The box of each line of text in an element, which may run out of the element's own.
  function words(element) {
    const found = [], nodes = document.createTreeWalker(element, NodeFilter.SHOW_TEXT), range = new Range();
    while (nodes.nextNode()) {
      range.selectNode(nodes.currentNode);
      if (nodes.currentNode.data.trim()) found.push(...range.getClientRects());
    }

    return found;
  }

  const faults = new Set();
  const expect = (holds, fault) => holds || faults.add(fault);
  const html = document.documentElement;
  expect(html.scrollWidth <= html.clientWidth, "the page scrolls sideways");

  for (const board of all(".lane .board")) {
    expect(words(board).every((word) => isWithin(word, box(board), 2)), `${board.textContent} is over its border`);
    for (const [name, figure] of all(".line", board).map((line) => [...line.children])) {
      const room = box(figure).left - words(name)[0].right;
      expect(room >= 2, `${name.textContent} and ${figure.textContent} aren't side by side`);
    }
  }

  for (const panel of all(".lane, .notebook, .log, .report, button:not(.lane)")) {
    const parts = panel.matches(".lane") ? all(".direction, .board, .far-end", panel) : [panel];
    expect(parts.flatMap(words).every((word) => isWithin(word, box(panel))), `"${panel.textContent}" spills out`);
  }

  const onCards = all(".lane :is(.board, .far-end)").flatMap(words);
  expect(!boxes(".came").some((tag) => onCards.some((word) => overlap(tag, word))), "a card's tag is over a figure");

  const stage = box(document.querySelector(".stage")), controls = boxes(".controls button");
  if (controls.length > 0) {
    const lettering = boxes(".signpost text, .name-board text");
    const overlays = [...controls, ...boxes(".where, .compass")];
    expect(boxes(".signpost:has(text) .finger").every((arm) => isWithin(arm, stage)), "an arm is cut off");
    expect(!overlays.some((one) => lettering.some((word) => overlap(one, word))), "the post's lettering is covered");
    expect(controls.every((one) => isWithin(one, stage) || !overlap(one, stage)), "a control is cut off");
  }

  const apart = boxes("header > *, .controls button, .prompt, .tools button, .lane, .map, .notebook, .call > *, .report");
  const clash = (a, b) => overlap(a, b) && !isWithin(a, b) && !isWithin(b, a);
  expect(!apart.some((one, i) => apart.slice(0, i).some((other) => clash(one, other))), "two parts of the page overlap");

  const title = words(document.querySelector(".map h2")), zoom = boxes(".map button"), map = boxes(".map")[0];
  const onMap = boxes(".map svg text");

  // No district has any lettering in the last ten units of the sheet.
  const sheet = document.querySelector(".map svg:has(.place)");
  const lowestName = new DOMPoint(0, sheet.viewBox.baseVal.height - 10).matrixTransform(sheet.getScreenCTM()).y;
  expect(!title.some((word) => zoom.some((button) => overlap(word, button))), "the map's title is under a button");
  expect([...title, ...zoom].every((one) => one.top >= lowestName), "the map's lettering could be covered");
  expect(onMap.every((word) => isWithin(word, map)), "the map's lettering is cut off");

  for (const dialog of all("dialog:has(.alert)")) {
    const warning = boxes(".alert", dialog)[0], window = { left: 0, top: 0, right: innerWidth, bottom: innerHeight };
    expect(isWithin(warning, box(dialog)) && isWithin(warning, window), "the warning is out of sight");
    const form = dialog.querySelector("form");
    expect(form.clientHeight >= boxes("footer button", form)[0].height, "the warning leaves no room to set off");
    expect(form.scrollWidth <= form.clientWidth, "the dialog scrolls sideways");
  }

  const texts = all(".line, .far-end, .prompt, .tools button, .go, .notebook h2, .report p, .tally");
  return {
    faults: [...faults],
    postWidth: boxes(".map .post")[0].width,
    textSizes: texts.map((text) => parseFloat(getComputedStyle(text).fontSize)),
  };
}

// What's wrong in this window, at the usual font size and at each of these.
export async function layoutFaults(tab, width, height, fontSizes) {
  await tab.resize(width, height);
  const found = [];
  let usual;
  for (const size of [16, ...fontSizes]) {
    await tab.setFontSize(size);
    const page = await tab.run(measure);
    usual ??= page;
    if (page.postWidth < usual.postWidth - 0.01) page.faults.push("the map is smaller than usual");
    if (size > 16 && page.textSizes.some((text, i) => text < usual.textSizes[i] * size / 16 - 0.01)) {
      page.faults.push("some text hasn't grown with the setting");
    }

    found.push(...page.faults.map((fault) => `${width} by ${height}, at ${size}: ${fault}`));
  }

  return found;
}
