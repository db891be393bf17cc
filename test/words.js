// printer.py runs this in an open page. Boxes are [left, top, right, bottom], in mm on the paper.
const page = document.documentElement;
const MM_PER_PIXEL = 25.4 / 96;
const DOTS_PER_MM = 12;

function corners({ x, y, width, height }, element) {
  const places = [[x, y], [x + width, y], [x, y + height], [x + width, y + height]];
  return places.map(place => new DOMPoint(...place).matrixTransform(element.getScreenCTM()));
}

function onPaper(points) {
  const xs = points.map(point => point.x * MM_PER_PIXEL);
  const ys = points.map(point => point.y * MM_PER_PIXEL);
  return [Math.min(...xs), Math.min(...ys), Math.max(...xs), Math.max(...ys)];
}

// The cell, row, title bar, timetable, island or banner that these words belong in, if any.
function ownShape(text) {
  const group = text.parentNode;
  const role = group.getAttribute("class");
  if (role == "voyages") return group.parentNode.querySelector(":scope > rect");
  const kind = { stop: "rect", day: "rect", ship: "rect", island: "path" }[role];
  const parts = [...group.children];
  return parts.slice(0, parts.indexOf(text)).findLast(part => part.tagName == kind);
}

// Paints a copy of the page with this style added, and returns a reader of the dots in a box.
async function paint(style) {
  const copy = page.cloneNode(true);
  copy.appendChild(document.createElementNS(page.namespaceURI, "style")).textContent = style;
  const image = new Image();
  const source = new XMLSerializer().serializeToString(copy);
  image.src = "data:image/svg+xml," + encodeURIComponent(source);
  await image.decode();

  const inDots = mm => Math.round(mm * DOTS_PER_MM);
  const size = [page.width, page.height].map(side => inDots(side.baseVal.value * MM_PER_PIXEL));
  const canvas = new OffscreenCanvas(...size).getContext("2d", { willReadFrequently: true });
  canvas.fillStyle = "white";
  canvas.fillRect(0, 0, ...size);
  canvas.drawImage(image, 0, 0, ...size);
  return box => {
    const [left, top, right, bottom] = box.map(inDots);
    return canvas.getImageData(left, top, right - left, bottom - top).data;
  };
}

// This is WCAG's measure, from 1 for the same shade to 21 for black and white.
function contrast(...colors) {
  const linear = byte => byte <= 10 ? byte / 255 / 12.92 : ((byte / 255 + 0.055) / 1.055) ** 2.4;
  const shades = colors.map(([red, green, blue]) =>
    0.2126 * linear(red) + 0.7152 * linear(green) + 0.0722 * linear(blue) + 0.05);
  return Math.max(...shades) / Math.min(...shades);
}

// Wherever the letters have ink, compares the page with the same page without its words. So words
// score 1 if they're the color of what's behind them, or if anything is drawn over a part of them.
function worstContrast(box, views) {
  const [whole, wordless, ink] = views.map(view => view(box));
  const found = [];
  for (let at = 0; at < ink.length; at += 4) {
    if (ink[at] < 25) found.push(contrast(whole.subarray(at), wordless.subarray(at)));
  }
  return found.length ? found.reduce((a, b) => Math.min(a, b)) : 1;
}

function measure(text, views) {
  // Letters reach about this far above and below their line, whichever they are.
  const size = parseFloat(getComputedStyle(text).fontSize);
  const { x, width } = text.getBBox();
  const y = text.getStartPositionOfChar(0).y - 0.75 * size;
  const outline = corners({ x, y, width, height: 0.97 * size }, text);

  const shape = ownShape(text);
  const isInside = at => shape.isPointInFill(at.matrixTransform(shape.getScreenCTM().inverse()));
  return {
    words: text.textContent,
    box: onPaper(outline),
    fits: !shape || outline.every(isInside),
    points: size * text.getScreenCTM().d * 72 / 96,
    contrast: worstContrast(onPaper(outline), views),
    in_diary: text.closest(".diary") != null,
  };
}

async function measurePage() {
  const views = await Promise.all([
    "",
    "text { visibility: hidden }",
    `* { visibility: hidden; opacity: 1; clip-path: none; mask: none; filter: none }
     text { visibility: visible; fill: black; fill-opacity: 1 }`,
  ].map(paint));
  return {
    lines: [...page.querySelectorAll("text")].map(text => measure(text, views)),
    frames: [...page.querySelectorAll("rect")].map(rect => onPaper(corners(rect.getBBox(), rect))),
  };
}

measurePage();
