// Opens the page in a frame of each size, and lists the words on the stage that are hard to read.
const sizes = [[320, 568], [390, 664], [667, 375], [844, 390], [768, 1024], [1240, 600], [1920, 1080]];

// WCAG's least contrast for small text.
const leastContrast = 4.5;

// The brightness of some CSS colors, each painted over the last, by WCAG's formula.
function luminance(layers) {
  const pen = new OffscreenCanvas(1, 1).getContext("2d");
  for (const color of layers) {
    pen.fillStyle = color;
    pen.fillRect(0, 0, 1, 1);
  }

  const [r, g, b] = [...pen.getImageData(0, 0, 1, 1).data]
    .map(level => level / 255)
    .map(level => (level <= 0.04045 ? level / 12.92 : ((level + 0.055) / 1.055) ** 2.4));
  return 0.2126 * r + 0.7152 * g + 0.0722 * b;
}

// The words are light, so the worst that the picture can be is white, as a glint of diamond is.
function worstContrast(element) {
  const style = of => element.ownerDocument.defaultView.getComputedStyle(of);
  const backings = [];
  for (let box = element; !box.matches(".stage"); box = box.parentElement) {
    if (style(box).display != "contents") backings.unshift(style(box).backgroundColor);
  }

  const behind = ["white", ...backings];
  return (luminance([...behind, style(element).color]) + 0.05) / (luminance(behind) + 0.05);
}

async function openPage(width, height) {
  const frame = Object.assign(document.createElement("iframe"), { width, height, src: "/" });
  document.body.append(frame);

  // There's no GPU here, and the notice that says so is the last thing to appear.
  while (!frame.contentDocument.querySelector(".notice")) {
    await new Promise(resume => setTimeout(resume, 50));
  }

  return frame.contentDocument;
}

// A paragraph counts even if it's empty or hidden now, as the weather and the keys' help are.
function hasWords(element) {
  const texts = [...element.childNodes].filter(node => node.nodeType == Node.TEXT_NODE);
  return element.matches("p") || texts.some(text => text.data.trim());
}

const faults = [];
for (const [width, height] of sizes) {
  const words = [...(await openPage(width, height)).querySelectorAll(".stage *")].filter(hasWords);
  if (words.length < 10) faults.push(`${width}x${height}: only ${words.length} elements have words`);
  for (const element of words) {
    const [contrast, name] = [worstContrast(element), element.textContent || element.className];
    if (contrast < leastContrast) {
      faults.push(`${width}x${height}: "${name}" has a contrast of ${contrast.toFixed(1)}`);
    }
  }
}

const report = document.createElement("pre");
report.textContent = faults.join("\n") || "ok";
document.body.append(report);
