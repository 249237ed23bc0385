#!/usr/bin/env python3
"""Runs the example's rules through the built program with an Easter for each year up to 9999."""
import datetime
import json
import os
import pathlib
import subprocess

example = pathlib.Path(__file__).parent.parent / "examples" / "western.json"
tradition = json.loads(example.read_text())


def first_sunday_of_april(year):
    first = datetime.date(year, 4, 1)
    return first + datetime.timedelta(6 - first.weekday())


# Python has no year 0.
tradition["easter"] = ["0000-04-02"] + [str(first_sunday_of_april(y)) for y in range(1, 10000)]
tradition["intentions"]["begin"] = "0001-01-01"
pathlib.Path("long.json").write_text(json.dumps(tradition))

command = [os.environ["PROGRAM"], "year", "long.json", "9998"]
lines = subprocess.check_output(command, text=True).splitlines()
assert len(lines) == 364, len(lines)
assert f"{first_sunday_of_april(9998)}  Easter Day" in lines

cycle = tradition["intentions"]["cycle"]
turns = [cycle.index(line.split(" | ")[1]) for line in lines if " | " in line]
assert len(turns) > 200
assert all(after == (before + 1) % len(cycle) for before, after in zip(turns, turns[1:]))

# Someone joins the list for four weeks, in each week of the last 20 years.
last_week = datetime.date(9998, 10, 1)
for week in range(20 * 52):
    joins = last_week - datetime.timedelta(weeks=week)
    leaves = joins + datetime.timedelta(days=27)
    cycle.append({"name": f"Guest {week}", "from": str(joins), "until": str(leaves)})
pathlib.Path("long.json").write_text(json.dumps(tradition))

moves = subprocess.check_output([os.environ["PROGRAM"], "moves", "long.json", "9998"], text=True)
assert '"Guest 0" joins the list today.' in moves
assert '"Guest 0" leaves the list after today.' in moves

# Anna is listed for each of 100,000 days, all over the cycle. She's never away, so each round of
# turns has to be the same.
first = datetime.date(2027, 1, 1)
days = [str(first + datetime.timedelta(n * 7919 % 100_000)) for n in range(100_000)]
cycle = [{"name": "Anna", "from": day, "until": day} for day in days]
for n, name in enumerate(["The sick", "Peace", "Travelers"]):
    cycle.insert(30_000 * n, name)
tradition["easter"] = tradition["easter"][2026:2030]
tradition["intentions"] = {"begin": str(first), "cycle": cycle}
pathlib.Path("long.json").write_text(json.dumps(tradition))

year = subprocess.check_output([os.environ["PROGRAM"], "year", "long.json", "2028"], text=True)
names = [line.split(" | ")[1] for line in year.splitlines() if " | " in line]
assert len(names) > 200 and len(set(names[:4])) == 4 and names[4:] == names[:-4]

# St Luke has about 100,000 full dates, and only the last is one of his yearly dates.
tradition["easter"] = [str(first_sunday_of_april(y)) for y in range(1, 10000)]
dates = [f"{y:04}-{m:02}-20" for y in range(1, 10000) for m in range(1, 11)]
tradition["feasts"] += [{"name": "St Luke", "date": date, "rank": "memorial"} for date in dates]
tradition["feasts"].append({"name": "ST  LUKE", "date": "9999-10-18", "rank": "solemnity"})
pathlib.Path("long.json").write_text(json.dumps(tradition))

refused = subprocess.run(command, capture_output=True, text=True)
assert refused.returncode == 1 and 'the feast "ST  LUKE" is listed twice' in refused.stderr
