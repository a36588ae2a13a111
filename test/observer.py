#!/usr/bin/env python3
"""Rechecks the built program's worksheets as an observer would, from their text alone.

Each election is drawn at random and written to a file. The worksheet has to repeat that election
before its rounds are rechecked.
"""
import os
import random
import re
import subprocess
import unicodedata
from collections import Counter
from dataclasses import dataclass, replace
from fractions import Fraction


@dataclass
class Election:
    positions: int
    candidates: list
    withdrawn: list
    reservations: list  # of (positions, group, members)
    tiebreak: list
    ballots: list  # of (voters, approved)


def rows(block):
    """Returns the cells of a table's rows, without its header."""
    return [re.split(r" {2,}", line.strip()) for line in block.splitlines()[1:]]


def names(text):
    return [] if text.startswith("(") else text.split(", ")


def read_election(opening):
    """Returns the election that a worksheet says it counted."""
    declarations, ballot_table = opening.split("\n\n")
    declared = re.fullmatch(
        r"ELECTION\n  Positions: (\d+)\n  Candidates: (.+)\n(?:  Withdrawn: (.+)\n)?"
        r"((?:  Reserved .+\n)*)  Tiebreak: (.+)",
        declarations,
    )
    positions, candidates, withdrawn, reserved, tiebreak = declared.groups("()")
    reservations = [
        ([int(number) for number in numbers.split(", ")], group, names(members))
        for numbers, group, members in re.findall(r"  Reserved ([\d, ]+) for ([^:]+): (.+)", reserved)
    ]
    assert len(reservations) == reserved.count("\n")

    *lines, total = rows(ballot_table)
    assert [int(line[0]) for line in lines] == list(range(1, len(lines) + 1))
    ballots = [(int(voters), names(approved)) for _, voters, approved in lines]
    assert total == ["Total", str(sum(voters for voters, _ in ballots))]
    return Election(int(positions), names(candidates), names(withdrawn), reservations, names(tiebreak), ballots)


class Observer:
    def __init__(self, election):
        self.tiebreak = election.tiebreak
        self.ballots = election.ballots
        self.reserved = {
            position: members for positions, _, members in election.reservations for position in positions
        }
        approved = set().union(*(choice for _, choice in self.ballots))
        self.standing = [
            name for name in election.candidates if name in approved and name not in election.withdrawn
        ]
        self.carries = ["0"] * len(self.ballots)
        self.values = {"0": Fraction(0)}
        self.holders = []

    def voters_by_load(self, approving=None):
        found = Counter()
        for (voters, choice), load in zip(self.ballots, self.carries):
            if approving is None or approving in choice:
                found[load] += voters
        return found

    def check_contender(self, name, about, shown, working):
        level = Fraction(shown)
        assert shown == str(level)
        assert abs(Fraction(about) - level) * 2 * 10 ** len(about.split(".")[1]) <= 1

        support = self.voters_by_load(approving=name)
        assert sum(n * max(level - self.values[load], 0) for load, n in support.items()) == 1

        terms = {load: int(n) for n, load in re.findall(r"(\d+)×(L\d+)", working)}
        left_out = {load: int(n) for n, load in re.findall(r"(\d+) voters? at (L\d+)", working)}
        sharers = int(re.search(r" / (\d+)", working)[1])
        assert (1 + sum(n * self.values[load] for load, n in terms.items())) / Fraction(sharers) == level
        assert terms | left_out == {load: n for load, n in support.items() if load != "0"}
        assert all(self.values[load] > level for load in left_out)
        return level

    def check_loads(self, table):
        *lines, total = rows(table)
        assert {line[0]: int(line[1]) for line in lines} == self.voters_by_load()
        for load, voters, each, together in lines:
            assert Fraction(each) == self.values[load]
            assert Fraction(together) == int(voters) * Fraction(each)
        filled = len(self.values) - 1
        assert sum(Fraction(line[3]) for line in lines) == filled
        assert total == ["Total", str(sum(voters for voters, _ in self.ballots)), str(filled)]

    def check_round(self, page):
        """Returns whether the count may go on."""
        position = len(self.holders) + 1
        heading, body = page.split("\n", 1)
        assert heading.split(",")[0] == f"POSITION {position}"
        assert ("reserved" in heading) == (position in self.reserved)
        eligible = [name for name in self.standing if name in self.reserved.get(position, [name])]
        if not eligible:
            assert "stays vacant" in body
            self.holders.append("(vacant)")
            return position in self.reserved

        table, verdict, *loads = body.split("\n\n")
        levels = {row[0]: self.check_contender(*row) for row in rows(table)}
        assert sorted(levels) == sorted(eligible)
        level = min(levels.values())
        lowest = [name for name in eligible if levels[name] == level]
        assert (f"TIE at the lowest level: {', '.join(lowest)}." in verdict) == (len(lowest) > 1)
        if len(lowest) > 1 and not set(lowest) <= set(self.tiebreak):
            assert "the count stops here" in verdict
            self.holders.append("(undecided)")
            return False

        winner = min(lowest, key=self.tiebreak.index) if len(lowest) > 1 else lowest[0]
        assert re.search(rf"^  {re.escape(winner)} .* takes position {position}\.$", verdict, re.M)
        raised = [
            at for at, (_, choice) in enumerate(self.ballots)
            if winner in choice and self.values[self.carries[at]] <= level
        ]
        assert verdict.endswith(f"carry L{position}: {', '.join(str(at + 1) for at in raised)}")
        for at in raised:
            self.carries[at] = f"L{position}"
        self.values[f"L{position}"] = level
        self.check_loads(loads[0])
        self.standing.remove(winner)
        self.holders.append(winner)
        return True


def write_file(rng, election):
    """Returns the election as a clerk might type it."""
    gap = lambda: rng.choice(["", " ", " ", "  ", "\t"])
    commas = lambda items: ",".join(f"{gap()}{item}{gap()}" for item in items)
    spellings = [str, str, str.upper, str.lower, lambda name: unicodedata.normalize("NFD", name)]
    typed = lambda chosen: commas(rng.choice(spellings)(name) for name in chosen)
    heading = lambda word: rng.choice([word, word.title(), word.upper()])

    # Ballots and reservations keep their order, since the worksheet has them in that order.
    runs = [
        [f"{heading('positions')}:{gap()}{election.positions}"],
        [f"{heading('candidates')}:{commas(election.candidates)}"],
        [
            f"{heading('reserved')} {commas(positions)} for {group}{gap()}:{typed(members)}"
            for positions, group, members in election.reservations
        ],
        [f"{voters}{gap()}:{typed(choice)}" for voters, choice in election.ballots],
        ["", f"# 9: {election.candidates[0]}", "#positions: 99"],
    ]
    for word, chosen in ("withdrawn", election.withdrawn), ("tiebreak", election.tiebreak):
        if chosen or rng.random() < 0.5:
            runs.append([f"{heading(word)}:{typed(chosen)}"])
    turns = [run for run in runs for _ in run]
    rng.shuffle(turns)
    ending = rng.choice(["\n", "\r\n"])
    return ending.join(gap() + run.pop(0) for run in turns) + rng.choice(["", ending])


def with_equal_ballots_together(election):
    cast = Counter()
    for voters, choice in election.ballots:
        cast[tuple(name for name in election.candidates if name in choice)] += voters
    return replace(election, ballots=[(voters, list(choice)) for choice, voters in cast.items()])


def recheck(rng, election):
    """Counts the election, rechecks its worksheet and returns the exit code."""
    file = write_file(rng, election)
    run = subprocess.run([os.environ["PROGRAM"], "-"], input=file, capture_output=True, encoding="utf-8")
    opening, _method, *pages, listing = re.split(r"\n\n(?=METHOD|POSITION|THE LIST)", run.stdout)
    printed = read_election(opening)
    assert printed == with_equal_ballots_together(election), file

    observer = Observer(printed)
    goes_on = [observer.check_round(page) for page in pages]
    assert all(goes_on[:-1]) and len(pages) <= election.positions
    assert len(pages) == election.positions or not goes_on[-1]
    assert [row[1] for row in rows(listing)] == observer.holders
    holders = observer.holders
    assert run.returncode == (3 if "(undecided)" in holders else 1 if "(vacant)" in holders else 0)
    return run.returncode


# Some of these look like each other, or like the file's own words.
ODD_NAMES = ["Ann", "Ann Lee", "Zoë", "Zoe", "李明", "7", "#1", "Bo (Jr.)", "Cy: the elder", "tiebreak"]
GROUPS = ["youth", "women", "Work for All", "districts 1, 2"]


def random_election(rng, candidates, lines, most_voters):
    everyone = rng.sample(ODD_NAMES + [f"Name {number}" for number in range(candidates)], candidates)
    some = lambda most: rng.sample(everyone, rng.randint(0, min(most, candidates)))
    positions = rng.randint(candidates // 2 + 1, candidates + 1)
    reservations = []
    for position in rng.sample(range(1, positions + 1), rng.randint(0, positions // 2)):
        if reservations and rng.random() < 0.4:
            rng.choice(reservations)[0].append(position)
        else:
            reservations.append(([position], rng.choice(GROUPS), some(4)))
    withdrawn = some(rng.choice([1, 1, 3]))
    tiebreak = rng.sample(everyone, candidates - rng.choice([0, 0, 1]))
    ballots = [(rng.randint(1, most_voters), some(6)) for _ in range(lines)]
    return Election(positions, everyone, withdrawn, reservations, tiebreak, ballots)


rng = random.Random(1894)
small = [recheck(rng, random_election(rng, rng.randint(1, 8), rng.randint(0, 12), 4)) for _ in range(400)]
assert set(small) == {0, 1, 3}

# These have fractions of hundreds of digits, and the second has nearly the most voters there can be.
recheck(rng, random_election(rng, 60, 1500, 1000))
recheck(rng, random_election(rng, 25, 64, 2**57 - 1))
