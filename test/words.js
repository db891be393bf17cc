// printer.py runs this in an open page. Boxes are [left, top, right, bottom], in mm on the paper.
const page = document.documentElement;
const MM_PER_PIXEL = 25.4 / 96;

function corners({ x, y, width, height }, element) {
  const places = [[x, y], [x + width, y], [x, y + height], [x + width, y + height]];
  return places.map(place => new DOMPoint(...place).matrixTransform(element.getScreenCTM()));
}

function onPaper(points) {
  const xs = points.map(point => point.x * MM_PER_PIXEL);
  const ys = points.map(point => point.y * MM_PER_PIXEL);
  return [Math.min(...xs), Math.min(...ys), Math.max(...xs), Math.max(...ys)];
}

// The cell, row, title bar, timetable, island or banner that these words belong in, if any.
function ownShape(text) {
  const group = text.parentNode;
  const role = group.getAttribute("class");
  if (role == "voyages") return group.parentNode.querySelector(":scope > rect");
  const kind = { stop: "rect", day: "rect", ship: "rect", island: "path" }[role];
  const parts = [...group.children];
  return parts.slice(0, parts.indexOf(text)).findLast(part => part.tagName == kind);
}

function measure(text) {
  // Letters reach about this far above and below their line, whichever they are.
  const size = parseFloat(getComputedStyle(text).fontSize);
  const { x, width } = text.getBBox();
  const y = text.getStartPositionOfChar(0).y - 0.75 * size;
  const outline = corners({ x, y, width, height: 0.97 * size }, text);

  const shape = ownShape(text);
  const isInside = at => shape.isPointInFill(at.matrixTransform(shape.getScreenCTM().inverse()));
  return {
    words: text.textContent,
    box: onPaper(outline),
    fits: !shape || outline.every(isInside),
    points: size * text.getScreenCTM().d * 72 / 96,
    in_diary: text.closest(".diary") != null,
  };
}

function measurePage() {
  return {
    lines: [...page.querySelectorAll("text")].map(measure),
    frames: [...page.querySelectorAll("rect")].map(rect => onPaper(corners(rect.getBBox(), rect))),
  };
}

measurePage();
