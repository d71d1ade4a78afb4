#!/usr/bin/env python3
"""Compares the pixels that Chromium draws for each swatch with the files that the page exports.

A page test can only read the color that a swatch asks for, and a style sheet could still change it.
For the same reason, this checks the states that the mock desktop is drawn in.
"""
import functools
import http.server
import json
import os
import re
import signal
import sys
import tempfile
import threading
from pathlib import Path

sys.dont_write_bytecode = True
from chromium import Chromium, Tab, wait_for

# Each box is inset past the swatch's edge and its round corners.
FIND_SWATCHES = """within => [...document.querySelectorAll(`${within} .paint`)].map(paint => {
  const swatch = paint.closest(".swatch"), cell = paint.closest(".cell")?.id.replace("cell-", "");
  const { x, y, width, height } = paint.getBoundingClientRect();
  const is_fill = paint.matches(".role-palette, .role-surface"), inset = is_fill ? 3 : 0;
  return {
    name: cell?.replace("_rest", "").replace("_", "--") ?? "a swatch",
    label: swatch.querySelector(".hex").textContent,
    score: swatch.querySelector(".score")?.textContent.split(" ")[0],
    is_fill,
    box: [x + 3, y + inset, width - 6, height - 2 * inset],
  };
})"""

FIND_OUTLINED = """() => [...document.querySelectorAll(".piece")]
  .filter(piece => getComputedStyle(piece).outlineStyle != "none").map(piece => piece.dataset.part)"""

CHECKERBOARD = [0xcc, 0xff]


def part(role, surface=None, **formulas):
    cells = {state: {"formula": formula} for state, formula in formulas.items()}
    if surface:
        cells["rest"]["surface"] = {"part": surface}
    return {"group": "other", "role": role, **cells}


# The samples have no swatch that's still translucent once it's blended.
GLASS = {"name": "Glass", "parts": {
    "tint": part("palette", rest="#0000ff80", hover="#ff000033"),
    "pane": part("surface", "tint", rest="#00800080"),
    "solid": part("surface", "pane", rest="#ffeecc", pressed="#203040"),
    "words": part("text", "solid", rest="#000000b0", pressed="#ffffffc0"),
}}

# Only night has note.hover in use, and dusk has no color for note.
VARIANTS = {"stet_version": 2, "name": "Sky", "parts": {
    "panel": part("surface", rest="#ffffff"),
    "note": part("text", "panel", rest="#000000"),
}, "variants": [
    {"name": "night", "own": {"panel": "#000000", "note": "#ffffff", "note.hover": "#ffffff80"}},
    {"name": "day"},
    {"name": "dusk", "own": {"panel": "#806090", "note": "note.rest"}},
]}

# What a style sheet gives each name, on a page of its own whose root is in that variant.
APPLY_CSS = """(css, variant, names) => {
  const frame = document.body.appendChild(document.createElement("iframe"));
  const { document: page, CSSStyleSheet } = frame.contentWindow, sheet = new CSSStyleSheet();
  sheet.replaceSync(css);
  page.adoptedStyleSheets = [sheet];
  page.documentElement.dataset.theme = variant;
  const style = getComputedStyle(page.documentElement);
  const values = names.map(name => style.getPropertyValue(`--${name}`));
  frame.remove();
  return values;
}"""


def check(is_true, complaint):
    if not is_true:
        sys.exit(complaint)


def code(color):
    return "#" + bytes(color).hex()


def luminance(color):
    shares = [channel / 255 for channel in color]
    light = [s / 12.92 if s <= 0.04045 else ((s + 0.055) / 1.055) ** 2.4 for s in shares]
    return 0.2126 * light[0] + 0.7152 * light[1] + 0.0722 * light[2]


def contrast(a, b):
    darker, lighter = sorted([luminance(a), luminance(b)])
    return (lighter + 0.05) / (darker + 0.05)


def check_pixels(swatch, counts, where):
    *color, alpha = bytes.fromhex(swatch["label"][1:].ljust(8, "f"))
    commonest = sorted(counts, key=counts.get, reverse=True)
    title = f"{where}: {swatch['name']} says {swatch['label']}"
    if alpha < 255:
        # The browser does this blend itself, and may round it either way.
        for drawn, gray in zip(sorted(commonest[:2]), CHECKERBOARD):
            wanted = [(channel * alpha + gray * (255 - alpha)) / 255 for channel in color]
            is_near = all(abs(a - b) <= 1 for a, b in zip(drawn, wanted))
            check(is_near, f"{title}, and is {code(drawn)}")
    elif swatch["is_fill"]:
        check(commonest[0] == tuple(color), f"{title}, and is {code(commonest[0])}")
    else:
        # A letter's edges are between the two colors, so the ink is the furthest from the ground.
        ground = commonest[0]
        ink = max(counts, key=lambda seen: sum(abs(a - b) for a, b in zip(seen, ground)))
        check(ink == tuple(color), f"{title}, and is {code(ink)}")
        ratio = f"{int(contrast(ink, ground) * 100) / 100:.2f}"
        check(swatch["score"] == ratio, f"{title} at {swatch['score']}, and is drawn at {ratio}")


def check_swatches(tab, within, where):
    """Checks that each is drawn in the color on its label, and returns those labels by name."""
    wait_for(f"swatches in {within}", lambda: tab.count(f"{within} .swatch"))
    tab.settle()
    swatches = tab.run(FIND_SWATCHES, within)
    for swatch, counts in zip(swatches, tab.colors_in([swatch["box"] for swatch in swatches])):
        check_pixels(swatch, counts, where)
    return {swatch["name"]: swatch["label"] for swatch in swatches}


def check_mock_desktop(tab, labels, where, names=("primary", "delete", "menu", "titlebar")):
    """Each name is a swatch's, and its part has to be drawn in that color."""
    tab.settle()
    boxes = tab.run("""names => names.map(name => {
      const box = document.querySelector(`[data-part=${name}]`).getBoundingClientRect();
      return [box.x, box.y, box.width, box.height];
    })""", [name.split("--")[0] for name in names])
    for name, counts in zip(names, tab.colors_in(boxes)):
        drawn = code(max(counts, key=counts.get))
        check(drawn == labels[name], f"{where}: the mock desktop's {name} is {drawn}")


def check_keys(tab, labels):
    """The keys show what pointing at the mock desktop does. They start at primary-text.hover."""
    tab.run("() => document.querySelector('.cells [role=grid]').focus()")
    for key, part, swatch in [("ArrowRight", "primary-text", "primary--pressed"),
                              ("ArrowUp", "primary", "primary--pressed"),
                              ("ArrowLeft", "primary", "primary--hover"),
                              ("ArrowDown", "primary-text", "primary--hover")]:
        tab.press(key)
        check_mock_desktop(tab, labels, f"after {key}", [swatch, "delete"])
        outlined = tab.run(FIND_OUTLINED)
        check(outlined == [part], f"after {key}: the mock desktop points out {outlined}")
    tab.run("() => document.querySelector('input[type=search]').focus()")
    check_mock_desktop(tab, labels, "after leaving the grid")
    check(not tab.run(FIND_OUTLINED), "a piece is still pointed out after leaving the grid")


def download(tab, format, path):
    tab.click("dialog button", format)
    wait_for(format, lambda: path.name in tab.run("() => document.body.textContent"))
    tab.click("dialog button", "Download")
    wait_for(path.name, lambda: path.exists() and path.stat().st_size)
    return path.read_text()


def check_exports(tab, theme, count, folder):
    drawn = check_swatches(tab, ".cells", theme)
    check(len(drawn) == count, f"{theme} has {len(drawn)} swatches")
    tab.click("header button", "Export")
    files = {
        "CSS": re.findall(r"--(.+): (.+);", download(tab, "CSS", folder / f"{theme}.css")),
        "Sass": re.findall(r"\$(.+): (.+);", download(tab, "Sass", folder / f"{theme}.scss")),
        "JSON": json.loads(download(tab, "JSON", folder / f"{theme}.json"), object_pairs_hook=list),
    }
    for format, exported in files.items():
        check(sorted(exported) == sorted(drawn.items()),
              f"{theme}'s {format} and its swatches differ in {set(exported) ^ set(drawn.items())}")
    tab.click("dialog button", "Close")
    return drawn


def open_theme(tab, theme, is_asked=False):
    tab.click(".theme-button")
    wait_for("the menu", lambda: tab.count("input[type=file]"))
    tab.run("""text => {
      const chosen = new DataTransfer(), input = document.querySelector("input[type=file]");
      chosen.items.add(new File([text], "theme.json", { type: "application/json" }));
      input.files = chosen.files;
      input.dispatchEvent(new Event("change", { bubbles: true }));
    }""", json.dumps(theme))
    if is_asked:
        tab.click("dialog button", "Replace")
    wait_for("the theme", lambda: tab.count(".part") == len(theme["parts"]))


def check_variants(tab, folder):
    """Has the browser apply the CSS of all the variants, to see that none shows through another."""
    open_theme(tab, VARIANTS, is_asked=True)
    tab.click("header button", "Export")
    tab.click("dialog button", "All variants")
    css = download(tab, "CSS", folder / "sky.css")
    tab.click("dialog button", "Close")
    for variant in ["night", "day", "dusk"]:
        tab.click(".variant", variant)
        drawn = check_swatches(tab, ".cells", variant)
        drawn.setdefault("note--hover", drawn.get("note", ""))
        names = ["panel", "note", "note--hover"]
        applied = tab.run(APPLY_CSS, css, variant, names)
        check(applied == [drawn.get(name, "") for name in names], f"{variant}'s CSS gives {applied}")
    check_swatches(tab, "aside", "the inspector's variants")


def check_page(tab, folder):
    labels = check_exports(tab, "dusk", 126, folder)
    check_mock_desktop(tab, labels, "dusk")
    check_keys(tab, labels)
    check_swatches(tab, "aside", "the inspector")

    # This repair affects few enough cells that its preview needn't be scrolled.
    tab.click("aside button", "Find a repair")
    tab.click(".choice", "Darken primary.hover")
    wait_for("the preview", lambda: tab.count("dialog .swatch") == 4)
    check_swatches(tab, "dialog", "the preview")
    tab.click("dialog button", "Cancel")

    # A system's high-contrast mode replaces a page's colors with its own, unless it's told not to.
    tab.call("Emulation.setEmulatedMedia", features=[{"name": "forced-colors", "value": "active"}])
    check_mock_desktop(tab, check_swatches(tab, ".cells", "forced colors"), "forced colors")
    tab.call("Emulation.setEmulatedMedia", features=[])

    # The page itself is light for this one.
    tab.click(".theme-button")
    tab.click("button", "Linen")
    wait_for("Linen", lambda: tab.count(".app.light"))
    check_exports(tab, "linen", 126, folder)

    open_theme(tab, GLASS)
    check_exports(tab, "glass", 10, folder)
    check_variants(tab, folder)


class Quiet(http.server.SimpleHTTPRequestHandler):
    def log_message(self, *_):
        pass


def main():
    signal.signal(signal.SIGALRM, lambda *_: sys.exit("this has taken too long"))
    signal.alarm(300)
    handler = functools.partial(Quiet, directory=os.environ["SITE"])
    server = http.server.ThreadingHTTPServer(("127.0.0.1", 0), handler)
    threading.Thread(target=server.serve_forever, daemon=True).start()
    with tempfile.TemporaryDirectory(ignore_cleanup_errors=True) as scratch:
        browser = Chromium(Path(scratch, "profile"))
        try:
            browser.call("Browser.setDownloadBehavior", behavior="allow", downloadPath=scratch)

            # The window is tall enough for the whole grid.
            tab = Tab(browser, f"http://127.0.0.1:{server.server_port}/", 1440, 4000)
            check_page(tab, Path(scratch))
        finally:
            browser.close()


main()
