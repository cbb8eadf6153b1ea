#!/usr/bin/env python3
"""Plans a day far busier than any real mine's, and plans it again, checking each plan against the rules."""
import json
import os
import random
import subprocess
from collections import Counter

SEATS, RESERVED, LIMIT, RIDE, CLOSING = 36, 2, 600, 2, 24 * 60


def text(minute):
    return "%02d:%02d" % divmod(minute, 60)


def minute_of(time):
    return int(time[:2]) * 60 + int(time[3:])


def random_request(rng, number):
    earliest = rng.randrange(CLOSING - 120)
    kind = rng.choice(["tour", "school", "event", "crew"])
    adults, children = rng.randint(1, 20), rng.randint(0, 60)
    if kind == "crew":
        adults, children = adults + children, 0
    return {
        "id": f"r{number}",
        "kind": kind,
        "adults": adults,
        "children": children,
        "earliest": text(earliest),
        "latest": text(earliest + rng.randrange(120)),
        "stay_minutes": rng.randint(30, 150),
        "priority": rng.randrange(3),
        "contract": f"c{rng.randrange(20)}",
    }


def plan(day, *options):
    command = [os.environ["PROGRAM"], "--json", *options]
    output = subprocess.run(command, input=json.dumps(day), text=True, stdout=subprocess.PIPE, check=True)
    sheet = json.loads(output.stdout)
    check(sheet, day["requests"])
    check_guides(sheet, day["guides"])
    return sheet


def check(sheet, requests):
    answered = [answer["id"] for answer in sheet["granted"] + sheet["refused"]]
    assert sorted(answered) == sorted(request["id"] for request in requests)
    assert len(sheet["granted"]) > 200, len(sheet["granted"])

    carried = {"down": Counter(), "up": Counter()}
    change = Counter()
    for trip in sheet["trips"]:
        people = 0
        for party in trip["parties"]:
            assert party["adults"] >= 1, trip
            people += party["adults"] + party["children"] + len(party["guides"])
            carried[trip["direction"]][party["id"]] += party["adults"] + party["children"]
            carried[trip["direction"]].update(party["guides"])

        assert people <= SEATS - RESERVED, trip
        if trip["direction"] == "down":
            change[minute_of(trip["at"])] += people
        else:
            change[minute_of(trip["at"]) + RIDE] -= people

    assert carried["down"] == carried["up"]
    sizes = {request["id"]: request["adults"] + request["children"] for request in requests}
    assert all(carried["down"][grant["id"]] == sizes[grant["id"]] for grant in sheet["granted"])

    below = 0
    for minute in range(CLOSING + 1):
        below += change[minute]
        assert 0 <= below <= LIMIT, text(minute)
    assert below == 0


def check_guides(sheet, shifts):
    free_from = {}
    for grant in sheet["granted"]:
        start, end = grant["times"]["down"][0], grant["times"]["back"]
        for name in grant["guides"]:
            assert any(s["name"] == name and s["from"] <= start and end <= s["until"] for s in shifts), grant
            assert free_from.get(name, start) <= start, grant
            free_from[name] = end


rng = random.Random(1)
requests = [random_request(rng, number) for number in range(5000)]
day = {
    "mine": {
        "cage_capacity": SEATS,
        "emergency_seats": RESERVED,
        "underground_limit": LIMIT,
        "descents": [text(minute) for minute in range(0, CLOSING, 4)],
        "ascents": [text(minute) for minute in range(2, CLOSING + 60, 4)],
        "ride_minutes": RIDE,
        "closing": text(CLOSING),
        "visitors_per_guide": 30,
    },
    "guides": [{"name": f"g{i}", "from": "00:00", "until": "24:00"} for i in range(30)],
    "contracts": [{"name": f"c{i}", "percent": 5} for i in range(20)],
    "requests": requests,
}
earlier = plan(day)
with open("plan.json", "w") as file:
    json.dump(earlier, file)

# A tenth of the parties cancel, and others book late with a higher priority. Nobody else is moved.
late = [{**random_request(rng, number), "priority": 9} for number in range(5000, 5500)]
day["requests"] = requests[500:] + late
sheet = plan(day, "--keep", "plan.json")
assert {row["change"] for row in sheet["changes"]} == {"added", "cancelled"}
remaining = {request["id"] for request in day["requests"]}
assert all(grant in sheet["granted"] for grant in earlier["granted"] if grant["id"] in remaining)

# A guide falls ill, the parties lose a child, and their ids are retyped. Whoever still has their
# guides keeps to their cages.
smaller = [
    {**request, "id": request["id"].upper(), "children": max(request["children"] - 1, 0)}
    for request in requests
]
sheet = plan({**day, "guides": day["guides"][1:], "requests": smaller}, "--keep", "plan.json")
times = {grant["id"].lower(): grant["times"] for grant in sheet["granted"]}
for grant in earlier["granted"]:
    if "g0" not in grant["guides"]:
        assert all(set(times[grant["id"]][way]) <= set(grant["times"][way]) for way in ["down", "up"]), grant

# Every party grows, so that no promise stands.
for request in day["requests"]:
    request["adults"] += 1
changed = {row["id"] for row in plan(day, "--keep", "plan.json")["changes"]}
assert all(grant["id"] in changed for grant in earlier["granted"])

# Each guide has a shift of four hours from nearly every hour, so that they overlap, and one break.
day["guides"] = [
    {"name": f"g{i}", "from": text(hour * 60), "until": text(hour * 60 + 240)}
    for hour in range(24)
    for i in range(30)
    if not i % 12 <= hour < i % 12 + 4
]
with open("shifts.json", "w") as file:
    json.dump(plan(day, "--keep", "plan.json"), file)
assert plan(day, "--keep", "shifts.json")["changes"] == []
