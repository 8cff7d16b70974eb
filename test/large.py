#!/usr/bin/env python3
"""Runs the built program on large exports, in the shapes that would make a careless merge quadratic."""
import csv
import json
import os
import random
import subprocess
import sys
import time

N = int(sys.argv[1]) if len(sys.argv) > 1 else 100_000


def write(path, header, rows):
    os.makedirs(os.path.dirname(path), exist_ok=True)
    with open(path, "w", newline="") as file:
        csv.writer(file).writerows([header.split(","), *rows])


def read(path):
    with open(path, newline="") as file:
        return list(csv.reader(file))[1:]


def run(case, tables, mark=None):
    with open(f"{case}/schema.json", "w") as file:
        json.dump({"tables": tables}, file)
    arguments = ["a", "b", "--schema", "schema.json", "--out", "out"]
    if mark:
        write(f"{case}/marks.csv", "table,one,other", [mark])
        arguments += ["--separate", "marks.csv"]
    start = time.monotonic()
    result = subprocess.run(
        [os.environ["PROGRAM"], *arguments], cwd=case, capture_output=True, text=True, timeout=300
    )
    print(f"{case}: exit {result.returncode} after {time.monotonic() - start:.1f} s")
    assert result.returncode == (1 if mark else 0), result.stderr[:1000]
    return result.stderr if mark else result.stdout


def deep():
    """Each merge causes the next, and every folder comes before its parent."""
    tables = {"folders": {"references": {"up": "folders"}, "unique": [["drive"], ["up", "name"]]}}
    for export in "ab":
        rows = [[i, "", i + 1, "sub"] for i in range(1, N)] + [[N, "C", "", "top"]]
        write(f"deep/{export}/folders.csv", "id,drive,up,name", rows)
    assert run("deep", tables, ["folders", "first:1", "second:1"]).count("have the same") == N
    run("deep", tables)
    assert read("deep/out/tables/folders.csv") == read("deep/a/folders.csv")


def wide():
    """The badges are off by one, so all the people become one, and so do their lockers."""
    tables = {
        "people": {"unique": [["email"], ["badge"]]},
        "lockers": {"references": {"owner": "people"}, "unique": [["owner"]]},
    }
    for shift, export in enumerate("ab"):
        people = [[i, f"{i}@example", i + shift] for i in range(N)]
        write(f"wide/{export}/people.csv", "id,email,badge", people)
        write(f"wide/{export}/lockers.csv", "id,owner", [[i, i] for i in range(N)])
    shown = run("wide", tables, ["people", "first:0", f"second:{N - 1}"])
    assert shown.count("have the same") == 2 * N - 1
    run("wide", tables)
    assert read("wide/out/tables/people.csv") == [["1", "0@example", "0"]]
    assert read("wide/out/tables/lockers.csv") == [["1", "1"]]
    assert len(read("wide/out/lost.csv")) == 4 * N - 3


def processor_seconds(action):
    start = os.times().children_user
    action()
    return os.times().children_user - start


def tangled():
    """All the people become one, and then so do their laptops, whose owners are far apart."""
    count, rng = 8000, random.Random(1)
    tables = {
        "people": {"unique": [["email"], ["badge"]]},
        "laptops": {"references": {"owner": "people"}, "unique": [["owner", "name"], ["serial"]]},
    }
    for shift, export in enumerate("ab"):
        people = [[i, f"{i}@example", i + shift] for i in range(count)]
        write(f"tangled/{export}/people.csv", "id,email,badge", people)
        laptops = [[i, rng.randrange(count), i, i + shift] for i in range(count)]
        write(f"tangled/{export}/laptops.csv", "id,owner,name,serial", laptops)
    mark = ["laptops", "first:0", f"second:{count - 1}"]
    stopping = processor_seconds(lambda: run("tangled", tables, mark))
    merging = processor_seconds(lambda: run("tangled", tables))
    assert stopping < 1 + 5 * merging, f"{stopping:.1f} s to stop, and {merging:.1f} s to merge"


def many_tables():
    """One table has nearly all the records, and a few thousand others have one each."""
    small = {f"small{i}": {} for i in range(3000)}
    for export in "ab":
        for case in ["alone", "many"]:
            write(f"{case}/{export}/events.csv", "id", [[i] for i in range(2 * N)])
        for name in small:
            write(f"many/{export}/{name}.csv", "id", [[1]])
    alone = processor_seconds(lambda: run("alone", {"events": {}}))
    many = processor_seconds(lambda: run("many", {"events": {}, **small}))
    assert many < 1 + 3 * alone, f"{many:.1f} s with the small tables, and {alone:.1f} s without"


def blanks():
    """Each person has a blank to fill, and all the visits become one whose last source fills its note."""
    tables = {"people": {"unique": [["email"]]}, "visits": {"unique": [["day"]]}}
    for export in "ab":
        people = [[i, f"{i}@example", i if export == "b" else ""] for i in range(N)]
        write(f"blanks/{export}/people.csv", "id,email,phone", people)
        visits = [[i, "today", "late" if (export, i) == ("b", N - 1) else ""] for i in range(N)]
        write(f"blanks/{export}/visits.csv", "id,day,note", visits)
    assert run("blanks", tables).splitlines()[1] == f"Filled {N + 1:,} blanks, listed in filled.csv."
    filled = [["people", f"{i + 1}", "phone", f"{i}", f"second:{i}"] for i in range(N)]
    filled.append(["visits", "1", "note", "late", f"second:{N - 1}"])
    assert read("blanks/out/filled.csv") == filled


def options():
    """A blank parent starts a deep chain of names that differ by case, and half of the folders are
    deleted twins. A long list in the key's where should cost no more than a short one."""
    for export, name in [("a", "Été"), ("b", "éTÉ")]:
        live = [[i, i + 1 if i < N else "", name, "open", ""] for i in range(1, N + 1)]
        deleted = [[N + i, up, name, "open", "2026-01-05"] for i, up, *_ in live]
        for case in ["short", "long"]:
            write(f"{case}/{export}/folders.csv", "id,up,name,status,deleted_at", live + deleted)

    def seconds(case, statuses):
        key = {
            "columns": ["up", "name"],
            "blanks_match": ["up"],
            "ignore_case": ["name"],
            "where": {"status": statuses, "deleted_at": None},
        }
        tables = {"folders": {"references": {"up": "folders"}, "unique": [key]}}
        return processor_seconds(lambda: run(case, tables))

    short = seconds("short", "open")
    long = seconds("long", [f"{i:04}" for i in range(10_000)] + ["open"])
    assert long < 1 + 3 * short, f"{long:.1f} s with the long list, and {short:.1f} s with one text"
    for case in ["short", "long"]:
        folders = read(f"{case}/out/tables/folders.csv")
        assert folders[: 2 * N] == read(f"{case}/a/folders.csv")
        assert [row[1:] for row in folders[2 * N :]] == [[str(c) for c in row[1:]] for row in deleted]
        assert len(read(f"{case}/out/lost.csv")) == N


def newest():
    """Each person's newest nick is the next one's old nick. If the last of them can't move on, each
    gives way in turn. All the visits become one, whose newest source is in the middle."""
    tables = {
        "people": {
            "unique": [["email"], ["team", "nick"]],
            "newest": {"by": "at", "columns": ["nick"]},
        },
        "visits": {"unique": [["day"]], "newest": {"by": "at", "columns": ["day", "note"]}},
    }
    people = [[i, f"{i}@example", "ops", i, 1] for i in range(N)]
    for case, blocker in [("free", []), ("blocked", [[N, "last@example", "ops", N, 1]])]:
        write(f"{case}/a/people.csv", "id,email,team,nick,at", people + blocker)
        moved = [[i, f"{i}@example", "sales", i + 1, 2] for i in range(N)]
        write(f"{case}/b/people.csv", "id,email,team,nick,at", moved)
        for export in "ab":
            visits = [[i, "today", f"{export}{i}", int(i == N // 2)] for i in range(N)]
            write(f"{case}/{export}/visits.csv", "id,day,note,at", visits)

    free = processor_seconds(lambda: run("free", tables))
    blocked = processor_seconds(lambda: run("blocked", tables))
    assert blocked < 1 + 3 * free, f"{blocked:.1f} s with the clashes, and {free:.1f} s without"
    for case, nicks in [("free", range(1, N + 1)), ("blocked", range(N + 1))]:
        assert [int(row[3]) for row in read(f"{case}/out/tables/people.csv")] == list(nicks)
        assert read(f"{case}/out/tables/visits.csv") == [["1", "today", f"a{N // 2}", "0"]]
    assert len(read("free/out/filled.csv")) == N + 1
    assert len(read("blocked/out/filled.csv")) == 1
    assert len(read("free/out/warnings.csv")) == 0
    assert len(read("blocked/out/warnings.csv")) == N


def cycles():
    """One long line of bosses, which the second export closes into a cycle. As many again lead into
    it, or else are all the same person as its first, so that each nearly goes round."""
    tables = {"people": {"references": {"boss": "people"}, "unique": [["name"]]}}
    line = [[i, i, i + 1 if i < N else ""] for i in range(1, N + 1)]
    closing = [[1, 1, ""], [N, N, 1]]
    exports = {
        "open": (line + [[N + i, N + i, 2] for i in range(1, N + 1)], []),
        "old": (line, line[:-1] + closing[1:]),
        "led": (line + [[N + i, N + i, 2] for i in range(1, N + 1)], closing),
        "new": (line + [[N + i, 1, 2] for i in range(1, N + 1)], closing),
    }
    seconds = {}
    for case, (first, second) in exports.items():
        write(f"{case}/a/people.csv", "id,name,boss", first)
        write(f"{case}/b/people.csv", "id,name,boss", second)
        seconds[case] = processor_seconds(lambda: run(case, tables))
        on_cycle = range(1, N + 1) if case in ["led", "new"] else []
        assert read(f"{case}/out/warnings.csv") == [["people", f"{i}", "boss", "cycle"] for i in on_cycle]
    assert max(seconds.values()) < 1 + 5 * seconds["open"], seconds


def deleted():
    """Each live user has a newer, deleted record, and the first of them has as many again."""
    key = {"columns": ["email"], "where": {"deleted_at": None}}
    tables = {"users": {"unique": [["staff"], key], "newest": {"by": "at", "columns": ["email"]}}}
    live = [[i, i, f"{i}@example", "", 1] for i in range(1, N + 1)]
    gone = [[i, i if i <= N else 1, f"gone-{i}", "today", 2] for i in range(1, 2 * N + 1)]
    write("deleted/a/users.csv", "id,staff,email,deleted_at,at", live)
    write("deleted/b/users.csv", "id,staff,email,deleted_at,at", gone)
    assert run("deleted", tables).splitlines()[1:] == [
        f"Passed over {N:,} newest values, listed in warnings.csv.",
        'No record of users in the second export meets the "where" of key 2.',
    ]
    assert read("deleted/out/tables/users.csv") == read("deleted/a/users.csv")
    assert len(read("deleted/out/warnings.csv")) == N


def many_keys():
    """Each of a few thousand columns is a key. Listing them all in newest shouldn't cost a look at
    every key for every cell."""
    names = [f"c{column}" for column in range(3000)]
    table = {"unique": [[name] for name in names]}
    for export in "ab":
        rows = [[i, *[f"{export}{i}"] * len(names)] for i in range(200)]
        for case in ["unlisted", "listed"]:
            write(f"{case}/{export}/t.csv", ",".join(["id", *names]), rows)
    unlisted = processor_seconds(lambda: run("unlisted", {"t": table}))
    table["newest"] = {"by": names[0], "columns": names}
    listed = processor_seconds(lambda: run("listed", {"t": table}))
    assert listed < 1 + 4 * unlisted, f"{listed:.1f} s with newest, and {unlisted:.1f} s without"


def typical():
    """Half of the companies are in both exports, each with two projects, of which one is shared."""
    tables = {
        "companies": {"unique": [["domain"]]},
        "projects": {"references": {"company": "companies"}, "unique": [["company", "name"]]},
    }
    for shift, export in [(0, "a"), (N // 2, "b")]:
        companies = [[i, f"{i + shift}.example", f"Company {i}"] for i in range(N)]
        write(f"typical/{export}/companies.csv", "id,domain,name", companies)
        projects = [[i, i // 2, "Website" if i % 2 else export, i] for i in range(2 * N)]
        write(f"typical/{export}/projects.csv", "id,company,name,budget", projects)
    run("typical", tables)
    domains = {row[0]: row[1] for row in read("typical/out/tables/companies.csv")}
    projects = {row[0]: (domains[row[1]], row[2]) for row in read("typical/out/tables/projects.csv")}
    assert len(set(domains.values())) == len(domains) == N + N // 2
    assert len(set(projects.values())) == len(projects) == 3 * N + N // 2
    new_ids = {tuple(row[:3]): row[3] for row in read("typical/out/ids.csv")}
    assert len(new_ids) == 6 * N
    for name, export in [("first", "a"), ("second", "b")]:
        old_domains = {row[0]: row[1] for row in read(f"typical/{export}/companies.csv")}
        for old_id, company, title, _ in read(f"typical/{export}/projects.csv"):
            assert projects[new_ids["projects", name, old_id]] == (old_domains[company], title)


deep()
wide()
tangled()
many_tables()
blanks()
options()
newest()
cycles()
deleted()
many_keys()
typical()
