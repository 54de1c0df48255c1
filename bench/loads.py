"""Writes the scripts that the program is timed on into a folder: python3 bench/loads.py FOLDER"""
import random
import subprocess
import sys

PROGRAM = "tmp/main"
AXES = {"b": 15, "y": 10, "r": 6}
PIECES = [f"{color}{size}{way}{axis}" for color, count in AXES.items()
          for size in range(1, 5) for way in "+-" for axis in range(1, count + 1)]


def replies(lines):
    return subprocess.run([PROGRAM], input="\n".join(lines), text=True, capture_output=True).stdout


def checks(rng, balls):
    """Ten checks with edits between them, and then a save, a load and a view."""
    lines, left = [], rng.sample(range(1, balls + 1), 60)
    for turn in range(10):
        lines.append("check")
        lines.append(f"strut {left.pop()} {rng.choice(PIECES)} {rng.choice(PIECES)}")
        if turn % 3 == 0:
            lines.append(f"strut {left.pop()} {rng.choice(PIECES)} to {left.pop()}")
        elif turn % 3 == 1:
            lines += [f"remove {left.pop()}", f"remove {left.pop()}", "undo"]
        else:
            lines += ["undo", "undo", "undo"]
    return lines + ["save big", "load big", "view"]


def tiled(rng, first, second, count):
    lines = ["sample hyperdodecahedron", f"repeat along {first} {count}", f"repeat along {second} {count}"]
    return lines + checks(rng, int(replies(lines).split()[-5].replace(",", "")))


def grown(rng, pick):
    """A strut on each line, from a ball that `pick` chooses among those that must be there."""
    lines = ["ball 0 0 0"]
    while len(lines) <= 100_000:
        balls = max(1, replies(lines).count("new ball"))
        for _ in range(min(1 + len(lines) // 8, 100_001 - len(lines))):
            lines.append(f"strut {pick(balls)} {rng.choice(PIECES)}")
    return lines + checks(rng, balls)


def walked(rng):
    lines = ["ball 0 0 0 as p0"]
    ends = replies(["ball 0 0 0", "strut 1 " + " ".join(rng.choices(PIECES, k=100_000))]).splitlines()
    lines += [f"strut {words[2]} {words[0]}" for words in map(str.split, ends[1:])]
    return lines + checks(rng, 90_000)


def bridges(rng):
    """Each pair of balls is the ends of a random chain, which grows until they're far enough apart."""
    sizes = [rng.randint(1, 6) for _ in range(200)] + [rng.randint(7, 12) for _ in range(50)]
    sizes += [13, 14, 15, 15, 16, 16, 16, 17, 17, 17]
    rng.shuffle(sizes)
    lines = []
    for index, size in enumerate(sizes):
        chain = []
        while True:
            chain.append(rng.choice(PIECES))
            end = replies(["ball 0 0 0", "strut 1 " + " ".join(chain)]).splitlines()[-1]
            if "new ball" not in end:
                continue
            ends = ["ball 0 0 0", "ball " + end[end.index("(") + 1:-2].replace(",", "")]
            if size == 1 or "no bridge" in replies(ends + [f"bridge 1 2 {size - 1}"]):
                break
        lines += ["clear"] + ends + ["bridge 1 2" + (" 16" if size > 12 else "")]
    return lines


rng = random.Random(1)
for name, make in {
    "tiled12": lambda: tiled(rng, "b4+1", "b4+2", 12),
    "tiled25": lambda: tiled(rng, "b3+4", "b4+9", 25),
    "tiled40": lambda: tiled(rng, "b4+1", "b4+2", 40),
    "dense40": lambda: tiled(rng, "b1+1", "b1+2", 40),
    "bush": lambda: grown(rng, lambda balls: rng.randint(1, balls)),
    "walk": lambda: walked(rng),
    "bridges": lambda: bridges(rng),
    "tiny": lambda: ["sample spire", "check", "bridge 1 2", "view"],
}.items():
    with open(f"{sys.argv[1]}/{name}.txt", "w") as file:
        file.write("\n".join(make()) + "\n")
