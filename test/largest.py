#!/usr/bin/env python3
"""Runs four large loads through the built program. Each builds its own tradition from the example."""
import datetime
import json
import os
import pathlib
import subprocess

EXAMPLE = pathlib.Path(__file__).parent.parent / "examples" / "western.json"


def run(tradition, command, year, exit_code=0):
    pathlib.Path("long.json").write_text(json.dumps(tradition))
    arguments = [os.environ["PROGRAM"], command, "long.json", str(year)]
    ran = subprocess.run(arguments, capture_output=True, text=True)
    assert ran.returncode == exit_code, ran.stderr
    return ran


def offered_names(lines):
    return [line.split(" | ")[1] for line in lines if " | " in line]


def easter(year):
    """The first Sunday of April, which will do for an Easter."""
    if year == 0:  # Python has no year 0.
        return "0000-04-02"
    first = datetime.date(year, 4, 1)
    return str(first + datetime.timedelta(6 - first.weekday()))


def example(years, begin):
    """The example, with the Easters of these years, and intentions from this date."""
    tradition = json.loads(EXAMPLE.read_text())
    tradition["easter"] = [easter(year) for year in years]
    tradition["intentions"]["begin"] = begin
    return tradition


def cycle_with_anna_each_day():
    """Three names, and Anna, who is listed for each of 100,000 days, all over the cycle."""
    first = datetime.date(2027, 1, 1)
    days = [str(first + datetime.timedelta(n * 7919 % 100_000)) for n in range(100_000)]
    cycle = [{"name": "Anna", "from": day, "until": day} for day in days]
    for n, name in enumerate(["The sick", "Peace", "Travelers"]):
        cycle.insert(30_000 * n, name)
    return cycle


def the_most_easters():
    """There's an Easter for each year up to 9999, and turns are counted from the year 1."""
    tradition = example(range(10_000), begin="0001-01-01")

    lines = run(tradition, "year", 9998).stdout.splitlines()
    assert len(lines) == 364, len(lines)
    assert f"{easter(9998)}  Easter Day" in lines

    cycle = tradition["intentions"]["cycle"]
    places = [cycle.index(name) for name in offered_names(lines)]
    assert len(places) > 200
    assert all(after == (before + 1) % len(cycle) for before, after in zip(places, places[1:]))


def many_guests():
    """Someone joins the list for four weeks, in each week of the last 20 of 10,000 years."""
    tradition = example(range(10_000), begin="0001-01-01")
    cycle = tradition["intentions"]["cycle"]
    for week in range(20 * 52):
        joins = datetime.date(9998, 10, 1) - datetime.timedelta(weeks=week)
        leaves = joins + datetime.timedelta(days=27)
        cycle.append({"name": f"Guest {week}", "from": str(joins), "until": str(leaves)})

    moves = run(tradition, "moves", 9998).stdout
    assert '"Guest 0" joins the list today.' in moves
    assert '"Guest 0" leaves the list after today.' in moves


def many_entries_of_one_name():
    """Anna is never away, so each round of turns has to be the same."""
    tradition = example(range(2026, 2030), begin="2027-01-01")
    tradition["intentions"]["cycle"] = cycle_with_anna_each_day()

    names = offered_names(run(tradition, "year", 2028).stdout.splitlines())
    assert len(names) > 200 and len(set(names[:4])) == 4 and names[4:] == names[:-4]


def many_full_dates_of_one_saint():
    """St Luke has about 100,000 full dates, and only the last is one of his yearly dates."""
    tradition = example(range(1, 10_000), begin="2027-01-01")
    tradition["intentions"]["cycle"] = cycle_with_anna_each_day()
    dates = [f"{year:04}-{month:02}-20" for year in range(1, 10_000) for month in range(1, 11)]
    tradition["feasts"] += [{"name": "St Luke", "date": date, "rank": "memorial"} for date in dates]
    tradition["feasts"].append({"name": "ST  LUKE", "date": "9999-10-18", "rank": "solemnity"})

    refused = run(tradition, "year", 9998, exit_code=1)
    assert 'the feast "ST  LUKE" is listed twice' in refused.stderr


the_most_easters()
many_guests()
many_entries_of_one_name()
many_full_dates_of_one_saint()
