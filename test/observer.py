#!/usr/bin/env python3
"""Rechecks the built program's worksheets as an observer would, from their text alone."""
import os
import random
import re
import subprocess
from collections import Counter
from fractions import Fraction


def rows(block):
    """Returns the cells of a table's rows, without its header."""
    return [re.split(r" {2,}", line.strip()) for line in block.splitlines()[1:]]


def names(text):
    return [] if text.startswith("(") else text.split(", ")


class Observer:
    def __init__(self, declarations, ballot_table):
        declared = dict(line.strip().split(": ") for line in declarations.splitlines()[1:])
        self.positions = int(declared["Positions"])
        self.tiebreak = names(declared["Tiebreak"])
        self.reserved = {
            int(position): names(members)
            for heading, members in declared.items()
            if heading.startswith("Reserved")
            for position in re.findall(r"\d+", heading.split(" for ")[0])
        }
        self.ballots = [(int(row[1]), set(names(row[2]))) for row in rows(ballot_table)[:-1]]
        approved = set().union(*(choice for _, choice in self.ballots))
        withdrawn = names(declared.get("Withdrawn", "()"))
        self.standing = [
            name for name in names(declared["Candidates"]) if name in approved and name not in withdrawn
        ]
        self.carries = ["0"] * len(self.ballots)
        self.values = {"0": Fraction(0)}
        self.holders = []

    def voters_by_load(self, approving=None):
        found = Counter()
        for (voters, choice), load in zip(self.ballots, self.carries):
            if approving is None or approving in choice:
                found[load] += voters
        return found

    def check_contender(self, name, about, shown, working):
        level = Fraction(shown)
        assert shown == str(level)
        assert abs(Fraction(about) - level) * 2 * 10 ** len(about.split(".")[1]) <= 1

        support = self.voters_by_load(approving=name)
        assert sum(n * max(level - self.values[load], 0) for load, n in support.items()) == 1

        terms = {load: int(n) for n, load in re.findall(r"(\d+)×(L\d+)", working)}
        left_out = {load: int(n) for n, load in re.findall(r"(\d+) voters? at (L\d+)", working)}
        sharers = int(re.search(r" / (\d+)", working)[1])
        assert (1 + sum(n * self.values[load] for load, n in terms.items())) / Fraction(sharers) == level
        assert terms | left_out == {load: n for load, n in support.items() if load != "0"}
        assert all(self.values[load] > level for load in left_out)
        return level

    def check_loads(self, table):
        *lines, total = rows(table)
        assert {line[0]: int(line[1]) for line in lines} == self.voters_by_load()
        for load, voters, each, together in lines:
            assert Fraction(each) == self.values[load]
            assert Fraction(together) == int(voters) * Fraction(each)
        filled = len(self.values) - 1
        assert sum(Fraction(line[3]) for line in lines) == filled
        assert total == ["Total", str(sum(voters for voters, _ in self.ballots)), str(filled)]

    def check_round(self, page):
        """Returns whether the count may go on."""
        position = len(self.holders) + 1
        heading, body = page.split("\n", 1)
        assert heading.split(",")[0] == f"POSITION {position}"
        assert ("reserved" in heading) == (position in self.reserved)
        eligible = [name for name in self.standing if name in self.reserved.get(position, [name])]
        if not eligible:
            assert "stays vacant" in body
            self.holders.append("(vacant)")
            return position in self.reserved

        table, verdict, *loads = body.split("\n\n")
        levels = {row[0]: self.check_contender(*row) for row in rows(table)}
        assert sorted(levels) == sorted(eligible)
        level = min(levels.values())
        lowest = [name for name in eligible if levels[name] == level]
        assert (f"TIE at the lowest level: {', '.join(lowest)}." in verdict) == (len(lowest) > 1)
        if len(lowest) > 1 and not set(lowest) <= set(self.tiebreak):
            assert "the count stops here" in verdict
            self.holders.append("(undecided)")
            return False

        winner = min(lowest, key=self.tiebreak.index) if len(lowest) > 1 else lowest[0]
        assert re.search(rf"^  {winner} .* takes position {position}\.$", verdict, re.M)
        raised = [
            at for at, (_, choice) in enumerate(self.ballots)
            if winner in choice and self.values[self.carries[at]] <= level
        ]
        assert verdict.endswith(f"carry L{position}: {', '.join(str(at + 1) for at in raised)}")
        for at in raised:
            self.carries[at] = f"L{position}"
        self.values[f"L{position}"] = level
        self.check_loads(loads[0])
        self.standing.remove(winner)
        self.holders.append(winner)
        return True


def recheck(file, ballots):
    """Counts the file, rechecks its worksheet and returns the exit code."""
    run = subprocess.run([os.environ["PROGRAM"], "-"], input=file, capture_output=True, encoding="utf-8")
    election, _method, *pages, listing = re.split(r"\n\n(?=METHOD|POSITION|THE LIST)", run.stdout)
    observer = Observer(*election.split("\n\n"))

    cast = Counter()
    for voters, choice in ballots:
        cast[frozenset(choice)] += voters
    assert observer.ballots == [(voters, choice) for choice, voters in cast.items()]

    goes_on = [observer.check_round(page) for page in pages]
    assert all(goes_on[:-1]) and len(pages) <= observer.positions
    assert len(pages) == observer.positions or not goes_on[-1]
    assert [row[1] for row in rows(listing)] == observer.holders
    holders = observer.holders
    assert run.returncode == (3 if "(undecided)" in holders else 1 if "(vacant)" in holders else 0)
    return run.returncode


def random_election(rng, candidates, lines, most_voters):
    everyone = [f"Name {number}" for number in range(candidates)]
    some = lambda most: rng.sample(everyone, rng.randint(0, min(most, candidates)))
    positions = rng.randint(candidates // 2 + 1, candidates + 1)
    ballots = [(rng.randint(1, most_voters), some(6)) for _ in range(lines)]
    file = [f"positions: {positions}", f"candidates: {', '.join(everyone)}"]
    file.append(f"withdrawn: {', '.join(some(1))}")
    file.append(f"tiebreak: {', '.join(rng.sample(everyone, candidates - rng.choice([0, 0, 1])))}")
    for position in rng.sample(range(1, positions + 1), rng.randint(0, positions // 2)):
        file.append(f"reserved {position} for a group: {', '.join(some(4))}")
    file += [f"{voters}: {', '.join(choice)}" for voters, choice in ballots]
    return "\n".join(file), ballots


rng = random.Random(1894)
small = [recheck(*random_election(rng, rng.randint(1, 8), rng.randint(0, 12), 4)) for _ in range(400)]
assert set(small) == {0, 1, 3}

# These have fractions of hundreds of digits, and the second has nearly the most voters there can be.
recheck(*random_election(rng, 60, 1500, 1000))
recheck(*random_election(rng, 25, 64, 2**57 - 1))
