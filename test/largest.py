#!/usr/bin/env python3
"""Runs the largest form through the built server, and checks its scores with exact fractions."""
import json
import os
import random
import subprocess
import urllib.error
import urllib.request
from decimal import Decimal
from fractions import Fraction
from math import floor

SECTIONS, ITEMS, SCALES, LEVELS, REVIEWS = 30, 50, 50, 21, 40
rng = random.Random(1)
token = ""


def start():
    settings = {**os.environ, "MANAGER_NAME": "mia", "MANAGER_PASSWORD": "a long password"}
    server = subprocess.Popen([os.environ["PROGRAM"]], env=settings, stdout=subprocess.PIPE)
    assert server.stdout.readline(), "the server didn't start"
    return server


def call(path, body=None):
    headers = {"content-type": "application/json"}
    if token:
        headers["authorization"] = f"Bearer {token}"
    data = None if body is None else json.dumps(body).encode()
    request = urllib.request.Request(os.environ["URL"] + path, data, headers)
    with urllib.request.urlopen(request, timeout=60) as reply:
        return json.load(reply, parse_float=Decimal)


def draft_of(form, design):
    return f"/forms/{form}/drafts/" + call(f"/forms/{form}/drafts", design)["id"]


def name(prefix, number):
    return f"{prefix}{number}".ljust(40, "_")


def make_scale(number):
    credits = [0, *sorted(rng.sample(range(1, 100), LEVELS - 2)), 100]
    levels = [{"name": name("level", at), "credit": credit} for at, credit in enumerate(credits)]
    return {"id": name("scale", number), "levels": levels}


def make_item(number):
    item = {"id": name("item", number), "text": "?" * 500, "may_not_apply": True}
    item["scale"] = name("scale", number % SCALES)
    if number % ITEMS == 1:
        return {**item, "bonus": 100}
    if number % ITEMS in (2, 3):
        item.update(critical=True, passes_at=name("level", 2))
    return {**item, "weight": rng.choice([1000, rng.randint(1, 1000)])}


def exact_score(design, answers):
    """The score in hundredths, rounded half up."""
    credits = {s["id"]: {l["name"]: l["credit"] for l in s["levels"]} for s in design["scales"]}
    earned = at_stake = bonus = 0
    for section in design["sections"]:
        items = [item for item in section["items"] if answers[item["id"]] != "n/a"]
        credit = {item["id"]: credits[item["scale"]][answers[item["id"]]] for item in items}
        weight = sum(item.get("weight", 0) for item in items)
        at_stake += section["weight"] if weight else 0
        critical = [item for item in items if item.get("critical")]
        if any(credit[item["id"]] < credits[item["scale"]][item["passes_at"]] for item in critical):
            continue
        for item in items:
            bonus += item.get("bonus", 0) * credit[item["id"]]
            if "weight" in item:
                earned += Fraction(section["weight"] * item["weight"] * credit[item["id"]], weight)
    score = floor(100 * earned / at_stake + Fraction(1, 2)) + bonus
    return min(score, 100 * design["cap"]) if "cap" in design else score


def check():
    global server, token
    token = call("/login", {"name": "mia", "password": "a long password"})["token"]
    agent = call("/people", {"name": "ann"})["id"]
    sections = [
        {"title": "s" * 200, "weight": 1000, "items": [make_item(s * ITEMS + i) for i in range(ITEMS)]}
        for s in range(SECTIONS)
    ]
    design = {"title": "t" * 200, "scales": list(map(make_scale, range(SCALES))), "sections": sections}
    form = call("/forms", design)["id"]

    ids = [item["id"] for section in sections for item in section["items"]]
    choices = ["n/a", *(name("level", at) for at in range(LEVELS))]
    calls = [dict.fromkeys(ids, choices[1]), dict.fromkeys(ids, choices[-1])]
    calls += [{id: rng.choice(choices) for id in ids} for _ in range(REVIEWS - 2)]
    for answers in calls:
        review = call("/reviews", {"form": form, "version": 1, "agent": agent, "call": "c" * 200,
                                   "comment": "c" * 4000, "answers": answers})
        lines = [item for section in review["sections"] for item in section["items"]]
        assert review["score"] * 100 == exact_score(design, answers)
        assert review["score"] == 100 + sum(line["bonus"] - line["deduction"] for line in lines)

    # The redesign reweights each section, and replaces its first item.
    for number, section in enumerate(sections):
        section["weight"] = rng.randint(1, 1000)
        section["items"][0]["id"] = name("new", number)
    draft = draft_of(form, design)

    server.kill()
    server.wait()
    server = start()
    assert call(f"/reviews/{review['id']}") == review
    assert len(call("/reviews?limit=200")["reviews"]) == call(f"{draft}/trial")["reviews"] == REVIEWS
    rescored = call(f"{draft}/trial/reviews?limit=200")["reviews"]
    for answers, row in zip(reversed(calls), rescored, strict=True):
        for end, level in [("low", choices[1]), ("high", choices[-1])]:
            filled = {**answers, **{name("new", number): level for number in range(SECTIONS)}}
            assert row["after"][end] * 100 == exact_score(design, filled)
    assert call(f"{draft}/adopt", {})["version"] == 2

    # On a stricter form, any answer could be a level lower. A review on that form keeps its score.
    lower = {level: choices[max(at - 1, 1)] for at, level in enumerate(choices) if at > 0}
    for scale in design["scales"]:
        scale["converts"] = [{level: [level, below] for level, below in lower.items()}]
    answers = {item["id"]: rng.choice(choices[3:]) for section in sections for item in section["items"]}
    lowered = {id: lower[level] for id, level in answers.items()}
    for version, worst in [(2, lowered), (3, answers)]:
        call("/reviews", {"form": form, "version": version, "agent": agent, "call": "c", "answers": answers})
        draft = draft_of(form, design)
        after = call(f"{draft}/trial?version={version}")["average_after"]
        assert after["low"] * 100 == exact_score(design, worst)
        assert after["high"] * 100 == exact_score(design, answers)
        call(f"{draft}/adopt", {})

    # With the largest conversions, any answer could be any level. One follow-up settles them all.
    for scale in design["scales"]:
        scale["converts"] = [dict.fromkeys(choices[1:], choices[1:])]
    for section in sections:
        for item in section["items"]:
            item["text"] = "?" * 300  # so that the form still fits in 2 MB
    draft = draft_of(form, design)
    [newest] = call(f"{draft}/trial/reviews?only=open&per_agent=1")["reviews"]
    row = f"{draft}/trial/reviews/{newest['id']}"
    assert call(row)["choices"] == dict.fromkeys(answers, choices[1:])
    followup = call(f"{draft}/followups", {"review": newest["id"], "answers": lowered})
    settled = call(row)
    assert settled["followups"] == [followup] and followup["answers"] == lowered
    assert settled["after"]["low"] * 100 == settled["after"]["high"] * 100 == exact_score(design, lowered)
    assert call(f"{draft}/trial?only=followed_up")["average_after"] == settled["after"]

    # The bonuses come to 3,000, so the highest cap cuts most of a perfect call's.
    uncapped = dict(design)
    design["cap"] = 1000
    draft = draft_of(form, design)
    assert call(f"{draft}/trial?version=1")["average_after"] == {"low": 0, "high": 1000}
    version = call(f"{draft}/adopt", {})["version"]
    for given in [dict.fromkeys(answers, choices[-1]), dict.fromkeys(answers, choices[1]), answers, lowered]:
        review = call("/reviews", {"form": form, "version": version, "agent": agent, "call": "c", "answers": given})
        lines = [item for section in review["sections"] for item in section["items"]]
        assert review["score"] * 100 == exact_score(design, given)
        assert review["score"] == 100 + sum(line["bonus"] - line["deduction"] for line in lines)
        took_off = Decimal(exact_score(uncapped, given)) / 100 - review["score"]
        assert review.get("capped") == ({"cap": 1000, "took_off": took_off} if took_off else None)

    # A review from before the tightening is corrected. The tightening has since been replaced, so
    # its answers could be any level, even on a copy of its own version.
    [old] = call(f"{draft_of(form, design)}/trial/reviews?version=2")["reviews"]
    corrected = call("/reviews", {"form": form, "version": 2, "agent": agent, "call": "c",
                                  "answers": lowered, "replaces": old["id"]})
    second = call(f"/forms/{form}?version=2")["design"]
    assert corrected["score"] * 100 == exact_score(second, lowered)
    draft = draft_of(form, second)
    assert [row["id"] for row in call(f"{draft}/trial/reviews?version=2")["reviews"]] == [corrected["id"]]
    assert call(f"{draft}/trial/reviews/{corrected['id']}")["choices"] == dict.fromkeys(answers, choices[1:])
    call(f"{draft}/followups", {"review": corrected["id"], "answers": answers})
    assert call(f"{draft}/trial?version=2")["average_after"]["low"] * 100 == exact_score(second, answers)

    # The last conversion leaves out a level.
    del design["scales"][-1]["converts"][0][choices[1]]
    try:
        draft_of(form, design)
        assert False, "a mistyped conversion was accepted"
    except urllib.error.HTTPError as refusal:
        assert json.load(refusal)["field"] == f"scales[{SCALES - 1}].converts[0]"

    server.terminate()
    assert server.wait(10) == 0, "the server didn't stop cleanly"


server = start()
try:
    check()
finally:
    server.kill()
