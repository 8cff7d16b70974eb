#!/usr/bin/env python3
"""Draws exports of many shapes, and checks that a run's time is in proportion to the bytes that it
reads and writes. The yardstick is a plain merge on the same machine."""
import json
import os
import random
import subprocess
import tempfile
from pathlib import Path

ROWS = 6000  # in each table of each export
SLACK = 8  # Work that grows with the square of ROWS takes many times more than this.

# In every table, the two exports' rows with the same id collide, once their parents have. The
# column `code` may then join those pairs into one large group.
CODES = {
    "pairs": lambda row, side: row,
    "chain": lambda row, side: row + side,
    "star": lambda row, side: 0,
}
PARENTS = {
    "own": lambda row, rng: row,
    "shared": lambda row, rng: 0,
    "scattered": lambda row, rng: rng.randrange(ROWS),
}


def add_table(files, name, header, rows_of_side):
    for side, export in enumerate(["first", "second"]):
        lines = [header, *(",".join(map(str, row)) for row in rows_of_side(side))]
        files[f"{export}/{name}.csv"] = "\n".join(lines) + "\n"


def family(levels, is_shuffled, mark_count, rng):
    """Each level is a table that refers to the one before. The marks are in the last, and all stop."""
    files, tables = {}, {}
    for level, (group, parent) in enumerate(levels):
        tables[f"t{level}"] = {"unique": [["parent", "name"], ["code"]]}
        if level > 0:
            tables[f"t{level}"]["references"] = {"parent": f"t{level - 1}"}

        # Parents that are all one group may differ between the exports, and still match.
        parents = [[PARENTS[parent](row, rng) for row in range(ROWS)] for _ in range(2)]
        if level == 0 or levels[level - 1][0] == "pairs":
            parents[1] = parents[0]

        def rows(side):
            order = rng.sample(range(ROWS), ROWS) if is_shuffled else range(ROWS)
            return [[row, parents[side][row], row, CODES[group](row, side)] for row in order]

        add_table(files, f"t{level}", "id,parent,name,code", rows)

    files["marks"] = "table,one,other\n"
    for _ in range(mark_count):
        one = rng.randrange(ROWS)
        other = one if levels[-1][0] == "pairs" else rng.randrange(ROWS)
        files["marks"] += f"t{len(levels) - 1},first:{one},second:{other}\n"
    files["schema"] = json.dumps({"tables": tables})
    return files


def catalog(tables, columns, keys, rows):
    """One table of this shape, and the rest with a line each. Only the last key has duplicates."""
    names = [f"c{column}" for column in range(columns)]
    files = {"marks": "table,one,other\n"}
    declared = {"main": {"unique": [[name] for name in names[-keys:]]}}

    def lines(side):
        shift = side * rows * 9 // 10
        return [[row, *[2 * row + side] * (columns - 1), row + shift] for row in range(rows)]

    add_table(files, "main", ",".join(["id", *names]), lines)
    for table in range(1, tables):
        declared[f"t{table}"] = {"references": {"main": "main"}, "unique": [["main"]]}
        add_table(files, f"t{table}", "id,main", lambda side: [[1, table % rows]])
    files["schema"] = json.dumps({"tables": declared})
    return files


def measure(files, exit_code):
    """Returns the processor's seconds, and the bytes that went in and came out."""
    with tempfile.TemporaryDirectory(dir=".") as folder:
        for name, text in files.items():
            Path(folder, name).parent.mkdir(exist_ok=True)
            Path(folder, name).write_text(text)
        arguments = "first second --schema schema --separate marks --out out".split()
        start = os.times().children_user
        result = subprocess.run(
            [os.environ["PROGRAM"], *arguments], cwd=folder, capture_output=True, timeout=300
        )
        seconds = os.times().children_user - start
        assert result.returncode == exit_code, result.stderr[:1000]
        on_disk = sum(path.stat().st_size for path in Path(folder).rglob("*") if path.is_file())
        return seconds, on_disk + len(result.stderr)


def cases():
    for seed in range(40):
        rng = random.Random(seed)
        levels = [
            (rng.choice(list(CODES)), rng.choice(list(PARENTS))) for _ in range(rng.randint(1, 3))
        ]
        shape = (levels, rng.random() < 0.3, rng.choice([0, 1, 1, ROWS]))
        yield shape, family(*shape, rng), 1 if shape[2] else 0

    # The schema may be large too. The number of cells stays the same.
    for tables, columns, keys in [(10_000, 1, 1), (1, 2000, 1), (1, 100, 100), (1000, 1000, 30)]:
        shape = {"tables": tables, "columns": columns, "keys": keys, "rows": 200_000 // columns}
        yield shape, catalog(**shape), 0


plain_seconds, plain_size = measure(family([("pairs", "own")] * 20, False, 0, random.Random(0)), 0)
slow = []
for shape, files, exit_code in cases():
    seconds, size = measure(files, exit_code)
    allowed = 0.3 + SLACK * plain_seconds * size / plain_size
    print(f"{shape}: {seconds:.2f} s of {allowed:.2f}")
    if seconds > allowed:
        slow.append(shape)
assert not slow, f"{len(slow)} shapes were slow: {slow}"
