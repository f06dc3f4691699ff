#!/usr/bin/env python3
# Screens 488 donations against far more than a group would enter: 50 makers with 40 notices each,
# and four with 1,000 models each. Every verdict is known from how its item was made up.
import json
import os
import re
import subprocess


def notice(m, n):
    serials = [{"from": f"{n:04}{k}00000", "to": f"{n:04}{k}49999"} for k in range(3)]
    lot = {"models": [f"M{m}-{n % 10}00"], "serials": serials, "made": "from 2020"}
    return {"id": f"N{n}", "hazard": "falls", "lots": [lot], "kits": [f"K{n}"]}


makers = [
    {
        "name": f"Maker {m}",
        "since": 1950,
        "date_codes": [{"pattern": "?<YY><DDD>"}],
        "notices": [notice(m, n) for n in range(40)],
    }
    for m in range(50)
]

items, expected = [], []
for i in range(300):
    m, n = i % 50, i % 40
    item = {"id": f"i{i}", "kind": "crib", "maker": f"Maker {m}", "model": f"M{m}{n % 10}00"}
    item |= {"serial": f"{n:04}112???", "date_code": "?22[0-2]??"}
    verdict, changes = [
        ("REFUSED", {}),
        ("ACCEPTED", {"kits": [f"K{n}"]}),
        ("ACCEPTED", {"serial": f"{n:04}15????"}),
        ("HELD", {"serial": f"{n:04}1?2???"}),
        ("HELD", {"model": "*", "serial": "*1*?*", "date_code": "*"}),
        ("HELD", {"maker": None}),
        ("HELD", {"serial": f"{n:04}11234"}),
    ][i % 7]
    items.append(item | changes)
    expected.append(verdict)

# Each of these is held only for a slip in its model, or is cleared by its serial too.
for m in range(50):
    item = {"kind": "crib", "maker": f"Maker {m}", "model": f"M{m}-9OO", "date_code": "?22100"}
    for verdict, serial in [("HELD", "0039212???"), ("ACCEPTED", "00392?2???")]:
        items.append(item | {"id": f"i{len(items)}", "serial": serial})
        expected.append(verdict)

# This maker's first years have no pattern, and each of its items has a worn code that fits none.
early = {"name": "Early", "since": 1950, "date_codes": [{"pattern": "<YY><DDD>", "used": "from 1960"}]}
makers.append(early)
for _ in range(50):
    items.append({"id": f"i{len(items)}", "kind": "crib", "maker": "Early", "date_code": "X????"})
    expected.append("HELD")

# Each model was made for five years. Those that end in 00 are the oldest, and in 99 the newest.
models = [
    {"name": f"A-{k:03}", "made": f"{1950 + k % 100 * 3 // 4} to {1954 + k % 100 * 3 // 4}"}
    for k in range(1000)
]
lots = [
    {"serials": [{"from": f"{n:02}00", "to": f"{n:02}49"}], "made": f"from {1985 + n}"}
    for n in range(40)
]
for is_complete in [True, False]:
    name = f"Lister {is_complete}"
    makers.append({
        "name": name,
        "since": 1950,
        "date_codes": [{"pattern": "<YY><DDD>"}],
        "notices": [{"id": f"N{n}", "hazard": "falls", "lots": [lots[n]]} for n in range(40)],
        "models": models,
        "models_complete": is_complete,
    })
    for verdict, labels in [
        ("HELD", {}),
        ("HELD", {"model": "A???", "serial": "9999"}),
        ("HELD", {"model": "*?*9*", "serial": "??00"}),
        ("REFUSED", {"serial": "0000"}),
        ("REFUSED", {"model": "A-[0-9]0[0-9]"}),
        ("ACCEPTED", {"model": "A-[0-9]99", "serial": "9999"}),
        ("ACCEPTED" if is_complete else "HELD", {"model": "*99", "serial": "9999"}),
        ("HELD" if is_complete else "ACCEPTED", {"model": "B*", "serial": "9999", "made": "2024"}),
    ]:
        items.append({"id": f"i{len(items)}", "kind": "crib", "maker": name} | labels)
        expected.append(verdict)

# These makers recall 40 families of ten listed models each, from A-00* to A-39*.
for is_complete in [True, False]:
    name = f"Families {is_complete}"
    serials = [{"from": "0000", "to": "4999"}]
    makers.append({
        "name": name,
        "since": 1950,
        "notices": [
            {"id": f"N{n}", "hazard": "falls", "lots": [{"models": [f"A-{n:02}*"], "serials": serials}]}
            for n in range(40)
        ],
        "models": models,
        "models_complete": is_complete,
    })
    for verdict, labels in [
        ("HELD", {}),
        ("HELD", {"model": "A???", "serial": "0000"}),
        ("HELD", {"model": "*?*9*", "serial": "?000"}),
        ("HELD", {"model": "A-[0-9][0-9][0-9]*", "serial": "0000"}),
        ("REFUSED", {"model": "A-[0-3][0-9]*", "serial": "0000"}),
        ("REFUSED", {"model": "A-123-WH", "serial": "0000"}),
        ("ACCEPTED", {"model": "A-[4-9]9?", "serial": "0000", "made": "2024"}),
        ("ACCEPTED", {"model": "A-[09]99", "serial": "9999"}),
        ("HELD", {"model": "B-123", "serial": "0000", "made": "2024"}),
        ("HELD", {"model": "??", "made": "2024"}),
        # The recalled A-090 is listed only until 2021.
        ("HELD", {"model": "A-[09]90", "serial": "0000", "made": "2024"}),
    ]:
        items.append({"id": f"i{len(items)}", "kind": "crib", "maker": name} | labels)
        expected.append(verdict)

with open("book.json", "w") as file:
    json.dump({"kinds": [{"name": "crib", "max_age_years": 10}], "makers": makers}, file)

run = subprocess.run(
    [os.environ["PROGRAM"], "book.json", "-", "--today", "2027-01-08"],
    input=json.dumps(items),
    capture_output=True,
    text=True,
)
assert run.returncode == 1, run.stderr
assert re.findall(r"^i\d+: (\w+)$", run.stdout, re.MULTILINE) == expected
