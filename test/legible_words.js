// Opens the page in a frame of each size, and lists the words on the stage that are hard to read.
// It also checks that the timeline's Before line can be followed.
const sizes = [[320, 568], [390, 664], [667, 375], [844, 390], [768, 1024], [1240, 600], [1920, 1080]];

// WCAG's least contrasts for small text, and for the lines of a graph.
const leastContrast = 4.5;
const leastLineContrast = 3;

// The brightness of some CSS colors, each painted over the last, by WCAG's formula.
function luminance(layers) {
  const pen = new OffscreenCanvas(1, 1).getContext("2d");
  for (const color of layers) {
    pen.fillStyle = color;
    pen.fillRect(0, 0, 1, 1);
  }

  const [r, g, b] = [...pen.getImageData(0, 0, 1, 1).data]
    .map(level => level / 255)
    .map(level => (level <= 0.04045 ? level / 12.92 : ((level + 0.055) / 1.055) ** 2.4));
  return 0.2126 * r + 0.7152 * g + 0.0722 * b;
}

// The words are light, so the worst that the picture can be is white, as a glint of diamond is.
function worstContrast(element) {
  const style = of => element.ownerDocument.defaultView.getComputedStyle(of);
  const backings = [];
  for (let box = element; !box.matches(".stage"); box = box.parentElement) {
    if (style(box).display != "contents") backings.unshift(style(box).backgroundColor);
  }

  const behind = ["white", ...backings];
  return (luminance([...behind, style(element).color]) + 0.05) / (luminance(behind) + 0.05);
}

async function openPage(width, height) {
  const frame = Object.assign(document.createElement("iframe"), { width, height, src: "/" });
  document.body.append(frame);

  // There's no GPU here, and the notice that says so is the last thing to appear.
  while (!frame.contentDocument.querySelector(".notice")) {
    await new Promise(resume => setTimeout(resume, 50));
  }

  return frame.contentDocument;
}

// A paragraph counts even if it's empty or hidden now, as the weather and the keys' help are.
function hasWords(element) {
  const texts = [...element.childNodes].filter(node => node.nodeType == Node.TEXT_NODE);
  return element.matches("p") || texts.some(text => text.data.trim());
}

const faults = [];
for (const [width, height] of sizes) {
  const words = [...(await openPage(width, height)).querySelectorAll(".stage *")].filter(hasWords);
  if (words.length < 10) faults.push(`${width}x${height}: only ${words.length} elements have words`);
  for (const element of words) {
    const [contrast, name] = [worstContrast(element), element.textContent || element.className];
    if (contrast < leastContrast) {
      faults.push(`${width}x${height}: "${name}" has a contrast of ${contrast.toFixed(1)}`);
    }
  }
}

// With no GPU there's no record to draw, so this reads the style sheet's rule for a class of line.
function strokeOf(page, name) {
  const rules = [...page.styleSheets].flatMap(sheet => [...sheet.cssRules]);
  const { style } = rules.find(rule => rule.selectorText?.split(":")[0] == `.${name}`);
  const color = `color-mix(in srgb, ${style.stroke} ${(style.strokeOpacity || 1) * 100}%, transparent)`;
  return { color, width: parseFloat(style.strokeWidth) };
}

// The contrast between the lightest and the darkest of a line, its casing and what's behind them.
function lineContrast(behind, [casing, line]) {
  const lights = [[], [casing.color], [casing.color, line.color]]
    .map(over => luminance([behind, ...over]) + 0.05);
  return Math.max(...lights) / Math.min(...lights);
}

const page = await openPage(1280, 800);
const before = ["before-casing", "before-line"].map(name => strokeOf(page, name));
const diamond = ["casing", "diamond-line"].map(name => strokeOf(page, name));
if (before.some((stroke, k) => stroke.width >= diamond[k].width)) faults.push("Before isn't thinner");
const levels = [0, 51, 102, 153, 204, 255];
for (const behind of levels.flatMap(r => levels.flatMap(g => levels.map(b => `rgb(${r} ${g} ${b})`)))) {
  const contrast = lineContrast(behind, before);
  if (contrast < leastLineContrast || contrast >= lineContrast(behind, diamond)) {
    faults.push(`Before has a contrast of ${contrast.toFixed(1)} over ${behind}`);
  }
}

const report = document.createElement("pre");
report.textContent = faults.join("\n") || "ok";
document.body.append(report);
