#!/usr/bin/env python3
"""Drafts, merges and tallies a large survey with the built program, $PROGRAM, and checks the results.

There are eight versions with 120 questions each, and a list of 4,000 villages that changes in each.
Every village numbers its own nine wards, and every house has its own owner in an attached file.
Most houses tick no hazard.
The optional argument is the number of houses.
"""
import collections
import csv
import os
import subprocess
import sys
import time

HOUSES = int(sys.argv[1]) if len(sys.argv) > 1 else 10_000
VERSIONS, QUESTIONS, VILLAGES = 8, 120, 4000


def questions_in(version):
    return range(version, version + QUESTIONS)


def select(path, label, choices, control="select1"):
    items = "".join(f"<item><label>{c}</label><value>{c}</value></item>" for c in choices)
    return f'<{control} ref="/d/{path}"><label>{label}</label>{items}</{control}>'


def ward_select(villages):
    items = "".join(
        f"<item><label>{village} ward {ward}</label><value>{ward}</value></item>"
        for village in villages
        for ward in range(1, 10)
    )
    return f'<select1 ref="/d/ward"><label>Ward</label>{items}</select1>'


def write_form(version):
    names = [f"q{q}" for q in questions_in(version)]
    walls = ["stone"] if version < 4 else ["stone_mud", "stone_cement"]
    villages = [f"village_{v}" for v in range(version * 100, version * 100 + VILLAGES)]
    instance = "".join(f"<{name}/>" for name in names)
    instance += "<wall/><village/><ward/><owner/><hazards/><room><area/></room>"
    body = "".join(select(name, f"Question {name}", ["yes", "no", "unsure"]) for name in names)
    body += select("wall", "Wall", walls) + select("village", "Village", villages) + ward_select(villages)
    body += """<input ref="/d/owner" query="instance('owners')/root/item"/>"""
    body += select("hazards", "Hazards", ["landslide", "flood"], control="select")
    body += '<repeat nodeset="/d/room"><input ref="area"/></repeat>'
    model = f'<model><instance><d id="h" version="{version}">{instance}</d></instance></model>'
    with open(f"forms/{version}.xml", "w") as file:
        file.write(f"<html><head>{model}</head><body>{body}</body></html>")


def write_submission(house):
    version = house % VERSIONS
    answers = "".join(f"<q{q}>yes</q{q}>" for q in questions_in(version))
    answers += f"<wall>{'stone' if version < 4 else 'stone_mud'}</wall>"
    answers += f"<village>village_{1000 + house % 3000}</village><ward>{house % 9 + 1}</ward>"
    answers += f"<owner>owner_{house}</owner>"
    answers += f"<hazards>{'landslide' if house % 5 == 0 else ''}</hazards>"
    answers += f"<room><area>{house}</area></room>" * (house % 7)
    meta = f"<meta><instanceID>uuid:{house}</instanceID></meta>"
    os.makedirs(f"sent/{house // 1000}", exist_ok=True)
    with open(f"sent/{house // 1000}/{house}.xml", "w") as file:
        file.write(f'<d id="h" version="{version}">{answers}{meta}</d>')


def run(command, *options, stdout=None):
    started = time.monotonic()
    shared = ["--forms", "forms", "--mapping", "mapping.csv"]
    subprocess.run([os.environ["PROGRAM"], command, *shared, *options], check=True, stdout=stdout)
    print(f"{command} took {time.monotonic() - started:.1f} s")


def rows_of(path):
    with open(path, encoding="utf-8-sig", newline="") as file:
        yield from csv.DictReader(file)


def accept_draft():
    rows = [{**row, "review": ""} for row in rows_of("mapping.csv")]
    with open("mapping.csv", "w", encoding="utf-8", newline="") as file:
        writer = csv.DictWriter(file, rows[0].keys())
        writer.writeheader()
        writer.writerows(rows)


def check_tables():
    houses = []
    for row in rows_of("out/houses.csv"):
        house = int(row["submission_id"].removeprefix("uuid:"))
        houses.append(house)
        version = house % VERSIONS
        assert row["q0__status"] == ("answered" if version == 0 else "unasked"), row
        assert row["wall"] == ("stone_mud|stone_cement" if version < 4 else "stone_mud"), row
        assert row["ward"] == str(house % 9 + 1), row
    assert sorted(houses) == list(range(HOUSES))

    rooms = 0
    for row in rows_of("out/rooms.csv"):
        rooms += 1
        assert row["submission_id"] == f"uuid:{row['area']}", row
    assert rooms == sum(house % 7 for house in range(HOUSES))


def tally(*options):
    with open("tally.csv", "w") as file:
        run("tally", "--submissions", "sent", *options, stdout=file)
    return rows_of("tally.csv")


def check_tallies():
    # There are as many lines as houses.
    owners = []
    for row in tally("--column", "houses.owner"):
        owners.append(row["choice"])
        assert (row["yes"], row["no"]) == ("1", str(HOUSES - 1)), row
    assert owners == [f"owner_{house}" for house in range(HOUSES)]

    villages = collections.Counter()
    for row in rows_of("out/houses.csv"):
        villages[row["village"], row["wall__status"]] += 1
    lines = 0
    for row in tally("--column", "houses.wall", "--by", "houses.village"):
        lines += 1
        old, new = (villages[row["houses.village"], status] for status in ["split", "answered"])
        expected = {
            "stone_cement": [0, old, new],
            "stone_mud": [new, old, 0],
            "stone_cement|stone_mud": [old + new, 0, 0],
        }
        assert [int(row[name]) for name in ["yes", "maybe", "no"]] == expected[row["choice"]], row
    assert lines == 3 * len({village for village, _ in villages})


def check_blanks_as_none():
    lines = 0
    for row in tally("--column", "houses.hazards", "--by", "houses.owner", "--blank-is-none"):
        lines += 1
        house = int(row["houses.owner"].removeprefix("owner_"))
        is_ticked = row["choice"] == "landslide" and house % 5 == 0
        expected = ["1", "0", "0", "100.0"] if is_ticked else ["0", "1", "0", "0.0"]
        assert [row[name] for name in ["yes", "no", "unanswered", "low"]] == expected, row
    assert lines == 2 * HOUSES


os.mkdir("forms")
for version in range(VERSIONS):
    write_form(version)
for house in range(HOUSES):
    write_submission(house)
run("draft")
accept_draft()
run("merge", "--submissions", "sent", "--out", "out")
check_tables()
check_tallies()
check_blanks_as_none()
