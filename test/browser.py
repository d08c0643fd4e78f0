#!/usr/bin/env python3
# Tests what Chromium makes of the built program's pictures. It runs in an empty folder.
import functools
import os
import re
import shutil
import subprocess
import sys
import zlib
from pathlib import Path

KEEPER = (Path(__file__).parent / "../stories/keeper.story").read_text()


def draw(story, *options):
    command = [os.environ["PROGRAM"], "--svg", "-", *options]
    run = subprocess.run(command, input=story, capture_output=True, encoding="utf-8")
    assert run.returncode in (0, 1), run.stderr
    return run.stdout


def size_of(svg):
    return tuple(map(int, re.match(r'<svg [^>]*width="(\d+)" height="(\d+)"', svg).groups()))


def page_of(*parts):
    return '<!doctype html><meta charset="utf-8">' + "".join(parts)


# Saves the document under the name, opens it, and returns what Chromium prints.
def browse(name, document, *options):
    Path(name).write_text(document, encoding="utf-8")

    # Chromium's sandbox won't start as root, and it only opens what these tests write.
    command = ["chromium", "--headless", "--no-sandbox", "--user-data-dir=profile", *options, name]
    return subprocess.run(command, capture_output=True, check=True, timeout=120).stdout


# A page's content clips to the printable area, scales and moves the picture, and fills its paper.
PRINTED_PART = re.compile(
    rb"\n(\S+) (\S+) (\S+) (\S+) re\nW\* n\nq\n(\S+) 0 0 (\S+) (\S+) (\S+) cm\n"
    rb"(?:.*\n){1,3}0 0 (\d+) (\d+) re\nf\n"
)
DOTS_PER_PIXEL = 300 / 96


# Prints with the default settings. The pages have to hold all of the picture, in proportion, to
# within the one pixel of the page that Chromium rounds to.
def check_printed(name, document, svg):
    browse(name, document, "--print-to-pdf=printed.pdf")
    streams = re.findall(rb"stream\n(x.*?)\nendstream", Path("printed.pdf").read_bytes(), re.S)
    width, height = size_of(svg)
    reached = slack = 0
    for part in PRINTED_PART.findall(b"".join(map(zlib.decompress, streams))):
        left, top, across, down, x_scale, y_scale, x, y, *size = map(float, part)
        if size != [width, height]:
            continue

        slack = DOTS_PER_PIXEL / x_scale
        right = (left + across - x) / x_scale
        assert right > width - slack, f"the page holds {right:.0f} of {width} pixels"
        assert (left - x) / x_scale < slack, "the left side is cut off"
        assert abs(y_scale / x_scale - 1) * height < slack, "it's out of proportion"
        assert (top - y) / y_scale < reached + slack, "a strip is lost between two pages"
        reached = (top + down - y) / y_scale

    assert reached > height - slack, f"the pages hold {reached:.0f} of {height} rows of pixels"


def test_a_printed_handout_keeps_its_right_side():
    svg = draw(KEEPER)
    check_printed("handout.svg", svg, svg)


def episodes(count):
    return "".join(f"- e{i}\n" for i in range(count))


# One of each shape: the narrowest, wide for its stops, wide for a name, and pages tall for a note
# and for its rings.
SHAPES = [
    draw(episodes(1)),
    draw(episodes(2) * 100),
    draw(episodes(2) + "- " + "the long voyage home " * 30, "--hide", "e0"),
    draw(episodes(11) + "- wake: " + "rain " * 600),
    draw(episodes(12) + "".join(f"e{i} before e{i}\n" for i in range(12)), "--without", "13"),
]


def test_any_picture_is_printed_whole_whether_alone_or_pasted():
    for svg in SHAPES:
        check_printed("handout.svg", svg, svg)
        check_printed("handout.html", page_of("<h1>Handout</h1>", svg), svg)


def test_on_a_narrow_screen_a_picture_keeps_its_size():
    measure = """<script>
      const boxes = [...document.querySelectorAll("svg")].map(svg => svg.getBoundingClientRect())
      document.body.textContent = boxes.map(box => `${box.width}x${box.height}`).join(" ")
    </script>"""
    shown = browse("page.html", page_of(*SHAPES, measure), "--window-size=600,400", "--dump-dom")
    sizes = " ".join("{}x{}".format(*size_of(svg)) for svg in SHAPES)
    assert f"<body>{sizes}<" in shown.decode(), f"expected {sizes}, but got {shown}"


@functools.cache
def screenshot(*parts):
    browse("page.html", page_of(*parts), "--window-size=1600,1200", "--screenshot=page.png")
    return Path("page.png").read_bytes()


# The page draws these, but they take no room in a screenshot.
def out_of_sight(*pictures):
    return '<div style="height: 0; overflow: hidden">' + "".join(pictures) + "</div>"


DREAM = "- wake\n- storm\n- dream\nwake before storm\n"
SETTLED = draw(DREAM, "--hide", "dream")
OPEN = draw(DREAM, "--hide", "dream", "--without", "4")


def test_a_second_picture_keeps_its_soft_edges():
    assert screenshot(OPEN) != screenshot(), "nothing is drawn"
    assert screenshot(out_of_sight(SETTLED), OPEN) == screenshot(OPEN), "it looks different"


def test_a_picture_looks_as_it_does_alone_among_others_even_if_they_are_folded_away():
    pictures = [SETTLED, OPEN, draw(KEEPER), SHAPES[-1]]
    for svg in pictures:
        folded = "".join(other for other in pictures if other != svg)
        among = screenshot(f"<div hidden>{folded}</div>", svg, out_of_sight(*pictures))
        assert among == screenshot(svg), f"picture {pictures.index(svg)} looks different"


def test_a_style_that_hides_things_leaves_the_hidden_names():
    style = "<style>.hidden { display: none !important }</style>"
    assert screenshot(style, SETTLED) == screenshot(SETTLED), "it looks different"


if not shutil.which("chromium"):
    Path(os.environ["SKIP_FILE"]).write_text("there's no chromium on the PATH")
    sys.exit()

failures = 0
for name, test in list(globals().items()):
    if name.startswith("test_"):
        try:
            test()
        except AssertionError as failure:
            print(f"{name}: {failure}")
            failures += 1

sys.exit(1 if failures else 0)
