#!/usr/bin/env python3
# Runs the built program on the examples, on a frog of 272 by 272 cells, and on the longest shot. It
# reads the saved pictures back with parsers of its own, and compares them with what was typed. It
# also checks that the frog's tongue stays on its head through a move of 5,003 frames.
import os
import pathlib
import re
import subprocess
import xml.etree.ElementTree as xml

EXAMPLES = pathlib.Path(__file__).resolve().parent.parent / "examples"
SVG = "{http://www.w3.org/2000/svg}"
NAMED_COLORS = {"white": "#ffffff"}
FRAME_COUNT = 5


def read_scene(text):
    palette, figures = {".": "#ffffff"}, []
    for words in map(str.split, text.splitlines()):
        if words[:1] == ["color"]:
            palette[words[1]] = NAMED_COLORS.get(words[2], words[2])
        elif words[:1] == ["figure"]:
            figures.append([])
        elif len(words) == 1:
            figures[-1].append(words[0])
    return palette, figures


def enlarged(text, times):
    def cell(match):
        return ",".join(str(int(number) * times) for number in match.groups())

    lines = []
    for line in text.splitlines():
        if len(line.split()) == 1:
            lines += ["".join(letter * times for letter in line)] * times
        else:
            lines.append(re.sub(r"(\d+),(\d+)", cell, line))
    return "\n".join(lines)


def read_ppm(path):
    _, size, _, pixels = path.read_bytes().split(b"\n", 3)
    width, height = map(int, size.split())
    colors = ["#" + pixels[at : at + 3].hex() for at in range(0, len(pixels), 3)]
    assert len(colors) == width * height
    return [colors[y * width : (y + 1) * width] for y in range(height)]


def read_svg(path):
    root = xml.parse(path).getroot()
    return painted(root, root)


def painted(root, group):
    rows = [["#ffffff"] * int(root.get("width")) for _ in range(int(root.get("height")))]
    for shape in group.iter(SVG + "path"):
        for run in re.findall(r"M(\d+) (\d+)h(\d+)v1h-\3z", shape.get("d")):
            x, y, length = map(int, run)
            rows[y][x : x + length] = [shape.get("fill")] * length
    return rows


# Returns the frames that play.svg shows in turn. Each is visible from just when the one before is
# hidden, and for one frame's time.
def read_player(path, fps):
    root = xml.parse(path).getroot()
    assert {node.tag for node in root.iter()} <= {SVG + tag for tag in ["svg", "g", "animate", "path"]}
    hidden_at = 0
    for index, group in enumerate(root):
        timing = group.find(SVG + "animate").attrib
        assert (timing["attributeName"], timing["values"]) == ("visibility", "hidden;visible;hidden")
        assert (timing["calcMode"], timing["repeatCount"]) == ("discrete", "indefinite")
        seconds = float(timing["dur"].removesuffix("s"))
        start, shown_at, end = map(float, timing["keyTimes"].split(";"))
        assert (start, shown_at) == (0, hidden_at) and abs(end * seconds - (index + 1) / fps) < 1e-4
        hidden_at = end
    assert hidden_at == 1
    return [painted(root, group) for group in root]


def on_stage(figure, width, height):
    left = "." * ((width - len(figure[0])) // 2)
    return ["." * width] * (height - len(figure)) + [(left + row).ljust(width, ".") for row in figure]


def check(text):
    pathlib.Path("scene").write_text(text)
    palette, figures = read_scene(text)
    width = max(len(figure[0]) for figure in figures)
    height = max(len(figure) for figure in figures)
    ends = [[[palette[c] for c in row] for row in on_stage(f, width, height)] for f in figures]
    allowed = {color for end in ends for row in end for color in row}

    films = []
    for kind, read in [("ppm", read_ppm), ("svg", read_svg)]:
        options = ["-o", "out", "-n", str(FRAME_COUNT), "--format", kind, "--scale", "1"]
        subprocess.run([os.environ["PROGRAM"], "scene", *options], check=True, capture_output=True)
        frames = [read(path) for path in sorted(pathlib.Path("out").glob("frame-*." + kind))]
        assert len(frames) == FRAME_COUNT
        assert [frames[0], frames[-1]] == ends
        assert all(set(row) <= allowed for frame in frames for row in frame)
        assert all(before != after for before, after in zip(frames, frames[1:]))
        assert read_player("out/play.svg", 12) == frames
        films.append(frames)
    assert films[0] == films[1]

    captions = [node.text for node in xml.parse("out/strip.svg").iter(SVG + "text")]
    events = re.findall(r"cell \d+,\d+: (.*)", pathlib.Path("out/report.txt").read_text())
    assert events == [caption for caption in captions if " at " in caption]


def check_longest_shot(on):
    figures = "color A #ff0000\nfigure left\nA....\nfigure right\n....A\n"
    pathlib.Path("scene").write_text(figures + "key 1 left\nkey 2 left ease-in\nkey 65535 right\n")
    options = ["-o", "long", "--format", "txt", "--scale", "1", "--fps", "7", "--on", str(on)]
    subprocess.run([os.environ["PROGRAM"], "scene", *options], check=True, capture_output=True)
    columns = [frame[0].index("#ff0000") for frame in read_player("long/play.svg", 7)]
    ones = [0] + [round(4 * (step / 65533) ** 2) for step in range(65534)]
    assert columns == [ones[index // on * on] for index in range(65534)] + [4]
    assert pathlib.Path("long/frame-65535.txt").read_text() == "....A\n"


def check_tongue(count):
    command = [os.environ["PROGRAM"], EXAMPLES / "frog.scene", "-n", str(count)]
    printed = subprocess.run(command, check=True, capture_output=True, text=True).stdout
    for frame in printed.split("\n\n")[:count]:
        rows = frame.splitlines()[1:]
        tongue = [(row.index("P"), row.rindex("P"), y) for y, row in enumerate(rows) if "P" in row]
        around = "".join(
            row[left - 1 : right + 2] for left, right, y in tongue for row in rows[y - 1 : y + 2]
        )
        assert not tongue or set(around) & set("GSH"), frame


check((EXAMPLES / "wave.scene").read_text())
frog = (EXAMPLES / "frog.scene").read_text()
check(frog)
check(enlarged(frog, 8))
check_tongue(5003)
check_longest_shot(on=1)
check_longest_shot(on=12)
