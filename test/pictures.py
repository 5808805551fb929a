"""Reads back the pixels that Chromium draws. It isn't a test itself."""
import json

# The page itself decodes the picture, and averages the color of each box.
AVERAGE = """async (png, boxes) => {
    const picture = await createImageBitmap(new Blob([Uint8Array.from(atob(png), c => c.charCodeAt(0))]));
    const pen = new OffscreenCanvas(picture.width, picture.height).getContext('2d');
    pen.drawImage(picture, 0, 0);
    return boxes.map(box => {
        const { data } = pen.getImageData(...box.map(Math.round));
        return [0, 1, 2].map(channel => data.reduce((sum, level, at) => sum + (at % 4 == channel) * level, 0) * 4 / data.length);
    });
}"""


def looks(tab, selector):
    """For each match, the color of its middle, its side, and each end of its head and foot."""
    tab.run("Promise.all(document.getAnimations().map(animation => animation.finished))")
    tab.settle()
    bounds = tab.run(f"""[...document.querySelectorAll({json.dumps(selector)})]
        .map(match => match.getBoundingClientRect()).map(box => [box.x, box.y, box.width, box.height])""")
    assert bounds, f"nothing matches {selector}"
    boxes = []
    for x, y, width, height in bounds:
        middle, foot = (x + width / 2, y + height / 2), y + height - 5
        boxes += [(middle[0] - 2, middle[1] - 2, 4, 4), (x + 3, middle[1] - 1, 2, 2)]
        boxes += [(x + 2, y + 2, 3, 3), (x + width - 5, y + 2, 3, 3)]
        boxes += [(x + 4, foot, 3, 2), (x + width - 7, foot, 3, 2)]
    png = tab.send("Page.captureScreenshot")["data"]
    colors = tab.run(f"({AVERAGE})({json.dumps(png)}, {json.dumps(boxes)})")
    return [colors[at:at + 6] for at in range(0, len(colors), 6)]


def difference(look, other):
    """The most that two looks differ anywhere, from 0 to 255."""
    return max(abs(a - b) for first, second in zip(look, other) for a, b in zip(first, second))
