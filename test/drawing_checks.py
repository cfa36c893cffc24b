"""Checks a mask's plate and preview against the model."""
import cmath
import itertools
import math
import re
import unicodedata
import xml.etree.ElementTree as xml

from model import Point, Rect, around, is_target, is_within, microns, near, on_plate, overlap

SVG = "{http://www.w3.org/2000/svg}"


def read_svg(path):
    return xml.parse(path).getroot()


def rect_of(element):
    x, y, w, h = (microns(element.get(key)) for key in ("x", "y", "width", "height"))
    return Rect(x, x + w, -y - h, -y)


def center_of(circle):
    return Point(microns(circle.get("cx")), -microns(circle.get("cy")))


def rects(svg, group):
    return [rect_of(it) for it in svg.find(f".//*[@id='{group}']")]


def inked(text, svg):
    """The rectangle that a text can cover, in the widest of the usual monospaced fonts."""
    x, y, size = (microns(text.get(key)) for key in ("x", "y", "font-size"))
    columns = sum(1 + (unicodedata.east_asian_width(char) == "W") for char in text.text)
    width = 0.603 * size * columns
    assert text in svg.find(".//*[@font-family='monospace']").iter()
    ends_at_x = any(text in group for group in svg.iterfind(".//*[@text-anchor='end']"))
    left, right = (x - width, x) if ends_at_x else (x, x + width)
    return Rect(left, right, -y - 0.21 * size, -y + 0.76 * size)


def check_drawings(plate, preview, cut, entries, setup, rotation):
    """`cut` has each hole by its object's name, in the order of their numbers."""
    check_places(plate, preview, cut, entries, setup)
    check_plate_numbers(plate, cut, setup)
    check_preview_numbers(preview, cut, setup)
    check_dots(preview, cut, entries, setup, rotation)
    check_nothing_is_hidden(preview, cut, setup)
    check_compass(plate, setup, rotation)
    check_compass(preview, setup, rotation)


def check_places(plate, preview, cut, entries, setup):
    """The plate is at full size, and each hole and stripe is where its object's light falls."""
    _, _, width, height = plate.get("viewBox").split()
    assert (plate.get("width"), plate.get("height")) == (width + "mm", height + "mm")
    assert not any("transform" in element.attrib for element in plate.iter())
    assert rects(plate, "outline") == [around((0, 0), *setup.plate)]
    assert rects(plate, "holes") == [hole.opening for hole in cut.values()]
    assert rects(preview, "detector") == [around((0, 0), *setup.detector)]
    for group, of_targets in ("target-stripes", True), ("star-stripes", False):
        stripes = [cut[name].stripe for name in cut if is_target(entries[name]) == of_targets]
        assert rects(preview, group) == stripes


def check_plate_numbers(plate, cut, setup):
    """No number touches another, or a hole."""
    numbers = check_numbers(plate, r"(\d+)(?: \((.*)\))?", cut, setup)
    marks = numbers + [hole.opening for hole in cut.values()]
    assert not any(overlap(a, b) for a, b in itertools.combinations(marks, 2))


def check_preview_numbers(preview, cut, setup):
    """They're black, so they only show on a stripe."""
    numbers = check_numbers(preview, r"(\d+)(?: · (.*))?", cut, setup)
    for number, (name, hole) in zip(numbers, cut.items()):
        assert is_within(number, setup.detector), name
        left, right, bottom, top = hole.stripe
        assert left <= number.left <= number.right <= right, name
        assert bottom <= number.bottom <= number.top <= top, name


def check_numbers(svg, form, cut, setup):
    """Each hole has the table's number beside it, and a name only if it's the right one. Returns
    the rectangles that they cover."""
    labels = [(re.fullmatch(form, text.text), text) for text in svg.iter(SVG + "text")]
    labels = sorted(((int(m[1]), m[2], text) for m, text in labels if m), key=lambda it: it[0])
    assert [number for number, _, _ in labels] == list(range(1, len(cut) + 1))
    for (number, shown, text), (name, hole) in zip(labels, cut.items()):
        x, y, size = (microns(text.get(key)) for key in ("x", "y", "font-size"))
        left, right, bottom, top = hole.opening
        assert shown in (None, name), name
        assert left - size <= x <= right + size, name
        assert abs(-y - hole.center.y) <= size / 2, name

        # It's only made small for want of room. Sizes are rounded down to a micron.
        room = (min(setup.stripe, setup.detector.width) - (right - left)) // 2
        usual = min(0.8 * min(top - bottom, setup.slit_length), setup.plate.width / 100)
        assert size >= int(min(usual, room / (len(str(number)) + 1))), name
    return [inked(text, svg) for _, _, text in labels]


def check_dots(svg, cut, entries, setup, rotation):
    """Each target that was left out has a dot, if it's in view, and nothing else has."""
    left, right, bottom, top = around((0, 0), *map(max, setup.plate, setup.detector))
    left_out = (entry for name, entry in entries.items() if is_target(entry) and name not in cut)
    places = (on_plate(entry, setup, rotation) for entry in left_out)
    dots = svg.find(".//*[@id='left-out']")
    assert [center_of(it) for it in dots] == [
        (x, y) for x, y in places if left <= x <= right and bottom <= y <= top
    ]


def check_nothing_is_hidden(svg, cut, setup):
    """Whatever the dots are painted over is still plain to see, and so is what's painted on them."""
    order = list(svg.iter())
    dots = svg.find(".//*[@id='left-out']")
    earlier = order[: order.index(dots)]
    assert not any(it.tag == SVG + "text" for it in earlier)

    def rects_among(elements):
        return {rect_of(it) for it in elements if it.tag == SVG + "rect"}

    beneath = rects_among(earlier) - rects_among(order[len(earlier) :])
    if any(hole.stripe not in beneath for hole in cut.values()):
        # A pale stripe wouldn't stand out from a pale patch.
        assert float(dots.get("opacity", 1)) <= 0.3
    if not len(dots):
        return

    radius = microns(dots[0].get("r")) + microns(dots[0].get("stroke-width")) / 2
    centers = [center_of(it) for it in dots]
    detector = around((0, 0), *setup.detector)
    for name, hole in cut.items():
        for left, right, bottom, top in beneath & {hole.stripe, hole.opening}:
            left, right = max(left, detector.left), min(right, detector.right)
            level = [it for it in centers if bottom - radius < it.y < top + radius]
            points = [
                (left + (right - left) * (at * 0.618034 % 1), bottom + (top - bottom) * at / 200)
                for at in range(200)
            ]
            hidden = sum(any(math.dist(it, dot) < radius for dot in level) for it in points)
            assert hidden <= 100, f"{hidden // 2}% of the stripe or the hole of {name} is hidden"


def check_compass(svg, setup, rotation):
    """Each arm points to where light from that side of the center falls, and has its letter."""
    arms = svg.find(".//*[@stroke-linecap]")
    letters = [text for text in svg.iter(SVG + "text") if text.text in ("N", "E")]
    assert len(arms) == 2 and [text.text for text in letters] == ["N", "E"]
    for arm, letter, side in zip(arms, letters, ((0, 0.01), (0.01, 0))):
        x, y = on_plate(near(setup.center, *side, 0), setup, rotation)
        start, end = (complex(microns(arm.get(f"x{i}")), -microns(arm.get(f"y{i}"))) for i in "12")
        baseline = complex(microns(letter.get("x")), -microns(letter.get("y")))
        for tip in end, baseline + 0.36j * microns(letter.get("font-size")):
            # Each end is rounded to a micron, and so is the place of the light.
            slack = 1.5 / abs(tip - start) + 1 / math.hypot(x, y) + 0.002
            error = abs(cmath.phase((tip - start) / complex(x, y)))
            assert error <= slack, (svg.findtext(SVG + "title"), rotation)
