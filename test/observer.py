#!/usr/bin/env python3
"""Rechecks the built program's worksheets as an observer would, from their text alone.

Each election is drawn at random and written to a file. The worksheet has to repeat that election
before its rounds are rechecked.
"""
import os
import random
import re
import subprocess
import unicodedata
from collections import Counter
from dataclasses import dataclass, field, replace
from fractions import Fraction


@dataclass
class Election:
    positions: int
    candidates: list
    withdrawn: list
    reservations: list  # of (positions, group, members)
    tiebreak: list
    ballots: list  # of (voters, approved)
    quotas: list = field(default_factory=list)  # of ([(K, N)], group, members)
    fixed: list = field(default_factory=list)  # of (position, name)


def rows(block):
    """Returns the cells of a table's rows, without its header."""
    return [re.split(r" {2,}", line.strip()) for line in block.splitlines()[1:]]


def names(text):
    return [] if text.startswith("(") else text.split(", ")


def reserved_for(reservations, group):
    """Returns the positions that are reserved for a group, in order."""
    return sorted(at for positions, name, _ in reservations if name.lower() == group.lower() for at in positions)


def read_election(opening):
    """Returns the election that a worksheet says it counted."""
    declarations, ballot_table = opening.split("\n\n")
    declared = re.fullmatch(
        r"ELECTION\n  Positions: (\d+)\n  Candidates: (.+)\n(?:  Withdrawn: (.+)\n)?"
        r"((?:  Reserved .+\n)*)((?:  Fixed .+\n)*)((?:  Quota .+\n)*)  Tiebreak: (.+)",
        declarations,
    )
    positions, candidates, withdrawn, reserved, fixed_lines, quota_lines, tiebreak = declared.groups("()")
    reservations = [
        ([int(number) for number in numbers.split(", ")], group, names(members))
        for numbers, group, members in re.findall(r"  Reserved ([\d, ]+) for ([^:]+): (.+)", reserved)
    ]
    assert len(reservations) == reserved.count("\n")
    quotas = [
        ([tuple(map(int, target.split(" in top "))) for target in targets.split(", ")], group, names(members))
        for targets, group, members in re.findall(r"  Quota (.+?) for ([^:]+): (.+)", quota_lines)
    ]
    assert len(quotas) == quota_lines.count("\n")
    fixed = [(int(position), name) for position, name in re.findall(r"  Fixed (\d+): (.+)", fixed_lines)]
    assert len(fixed) == fixed_lines.count("\n")

    *lines, total = rows(ballot_table)
    assert [int(line[0]) for line in lines] == list(range(1, len(lines) + 1))
    ballots = [(int(voters), names(approved)) for _, voters, approved in lines]
    assert total == ["Total", str(sum(voters for voters, _ in ballots))]
    return Election(
        int(positions), names(candidates), names(withdrawn), reservations, names(tiebreak), ballots, quotas, fixed
    )


# The kinds of round that the elections reached
seen = set()


class Observer:
    def __init__(self, election):
        self.positions = election.positions
        self.tiebreak = election.tiebreak
        self.ballots = election.ballots
        self.reserved = {
            position: (group, members)
            for positions, group, members in election.reservations
            for position in positions
        }
        approved = set().union(*(choice for _, choice in self.ballots))
        eligible = [name for name in election.candidates if name in approved and name not in election.withdrawn]
        self.fixed = dict(election.fixed)
        self.standing = [name for name in eligible if name not in self.fixed.values()]
        self.quotas = election.quotas
        self.in_advance = {group: reserved_for(election.reservations, group) for _, group, _ in self.quotas}
        self.eligible = {group: set(members) & set(eligible) for _, group, members in self.quotas}
        self.held_for = None  # the note for the position that's being checked
        self.carries = ["0"] * len(self.ballots)
        self.values = {"0": Fraction(0)}
        self.listing = []  # the rows that the final list has to have
        self.open_tie = None

    def voters_by_load(self, approving=None):
        found = Counter()
        for (voters, choice), load in zip(self.ballots, self.carries):
            if approving is None or approving in choice:
                found[load] += voters
        return found

    def check_contender(self, name, about, shown, working):
        level = Fraction(shown)
        assert shown == str(level)
        assert abs(Fraction(about) - level) * 2 * 10 ** len(about.split(".")[1]) <= 1

        support = self.voters_by_load(approving=name)
        assert sum(n * max(level - self.values[load], 0) for load, n in support.items()) == 1

        terms = {load: int(n) for n, load in re.findall(r"(\d+)×(L\d+)", working)}
        left_out = {load: int(n) for n, load in re.findall(r"(\d+) voters? at (L\d+)", working)}
        sharers = int(re.search(r" / (\d+)", working)[1])
        assert (1 + sum(n * self.values[load] for load, n in terms.items())) / Fraction(sharers) == level
        assert terms | left_out == {load: n for load, n in support.items() if load != "0"}
        assert all(self.values[load] > level for load in left_out)
        if left_out:
            seen.add("supporters left out")
            if not self.reserved and not self.fixed:
                seen.add("supporters left out after a held position")
            if not self.reserved and not self.quotas:
                seen.add(f"supporters left out {'at' if name in self.fixed.values() else 'after'} a fixed position")
        return level

    def check_loads(self, table):
        *lines, total = rows(table)
        assert {line[0]: int(line[1]) for line in lines} == self.voters_by_load()
        for load, voters, each, together in lines:
            assert each == str(self.values[load])
            assert together == str(int(voters) * self.values[load])
        filled = len(self.values) - 1
        assert sum(Fraction(line[3]) for line in lines) == filled
        assert total == ["Total", str(sum(voters for voters, _ in self.ballots)), str(filled)]

    def listed_in_top(self, top, members):
        return sum(row[1] in members for row in self.listing[:top])

    def find_hold(self, position):
        """Returns the first N at which the needs add up to the room, the needs and the room."""
        for top in sorted({n for targets, _, _ in self.quotas for _, n in targets if n >= position}):
            needs = {}
            for targets, group, members in self.quotas:
                to_come = [at for at, name in self.fixed.items() if at > position and name in members]
                left = len(set(members) & set(self.standing))
                needs[group] = max([0] + [
                    min(k - self.listed_in_top(n, members) - sum(at <= n for at in to_come), left)
                    - sum(position <= at <= n for at in self.in_advance[group])
                    for k, n in targets
                    if n <= top
                ])
            room = sum(at not in self.reserved and at not in self.fixed for at in range(position, top + 1))
            if sum(needs.values()) == room:
                return top, needs, room
        return None

    def check_hold(self, position, body):
        """Returns who may contend for an open position, and the rest of its page."""
        hold = self.find_hold(position)
        if not hold:
            return self.standing, body
        top, needs, room = hold
        needy = [group for group, need in needs.items() if need]
        members = set().union(*(self.eligible[group] for group in needy))
        if members >= set(self.standing):
            seen.add("nobody shut out")
            return self.standing, body

        seen.add(f"held for {'several groups' if len(needy) > 1 else 'one group'}")
        if any(position < at <= top for at in self.fixed):
            seen.add("held before a fixed position")
        if any(position < at <= top for group in needy for at in self.in_advance[group]):
            seen.add("held before the group's reserved position")
        self.held_for = f"held for {' or '.join(needy)}"
        reason, table, rest = body.split("\n\n", 2)
        assert reason == (
            f"  At N = {top}, the needs add up to the room.\n"
            f"  Room (open positions from {position} through {top}): {room}"
        )
        assert rows(table) == [[group, str(need)] for group, need in needs.items()] + [["Total", str(room)]]
        return members, rest

    def check_quotas(self):
        """Each top N has K members, or else all who are eligible."""
        for targets, group, members in self.quotas:
            for k, n in targets:
                assert self.open_tie or self.listed_in_top(n, members) >= min(k, len(self.eligible[group]))

    def check_fixed(self):
        """Short of a tie before it, each fixed name is at its position, and nowhere else."""
        for position, name in self.fixed.items():
            is_cut_off = self.open_tie and len(self.listing) < position
            assert [row[0] for row in self.listing if row[1] == name] == ([] if is_cut_off else [str(position)])

    def expect_row(self, holder, remark=None, last_position=None):
        position = len(self.listing) + 1
        label = f"{position}" if last_position in (None, position) else f"{position}-{last_position}"
        notes = [f"reserved for {self.reserved[position][0]}"] if position in self.reserved else []
        notes += [note for note in (self.held_for, remark) if note]
        self.listing.append([label, holder] + (["; ".join(notes)] if notes else []))

    def check_heading(self, position, page):
        """Returns who's eligible for the position, and the page without its heading or any hold."""
        heading, body = page.split("\n", 1)
        self.held_for = None
        if position in self.fixed:
            assert heading == f"POSITION {position}, fixed"
            return [self.fixed[position]], body
        if position in self.reserved:
            group, members = self.reserved[position]
            assert heading == f"POSITION {position}, reserved for {group}"
        else:
            members, body = self.check_hold(position, body)
            assert heading == f"POSITION {position}" + (f", {self.held_for}" if self.held_for else "")
        return [name for name in self.standing if name in members], body

    def check_vacancy(self, position, body):
        """Returns whether the count may go on, after a position that nobody is eligible for."""
        is_fixed_later = any(at > position for at in self.fixed)
        if position in self.reserved:
            assert body.endswith("The position stays vacant.")
            assert ("is fixed further down" in body) == is_fixed_later
            self.expect_row("(vacant)", "none of them is eligible")
            return True
        if is_fixed_later:
            seen.add("only fixed names left")
            assert body == "  Only names fixed further down are left.\n  The position stays vacant."
            self.expect_row("(vacant)", "nobody else is left")
            return True
        assert body.endswith("The rest of the list stays vacant.")
        self.expect_row("(vacant)", "no candidate with any approvals is left", self.positions)
        return False

    def check_contenders(self, eligible, table):
        """Returns the lowest level, and all who have it."""
        levels = {row[0]: self.check_contender(*row) for row in rows(table)}
        assert [row[0] for row in rows(table)] == sorted(eligible, key=levels.get)
        level = min(levels.values())
        return level, [name for name in eligible if levels[name] == level]

    def check_verdict(self, position, lowest, said):
        """Returns the winner, or None at a tie that isn't settled."""
        if len(lowest) > 1:
            return self.check_tie(position, lowest, said)
        winner = lowest[0]
        if position in self.fixed:
            assert said[:-1] == [f"{winner} is fixed here, and takes position {position} whatever the level."]
            self.expect_row(winner, "fixed")
        else:
            assert said[:-1] == [f"{winner} has the lowest level, and takes position {position}."]
            self.expect_row(winner)
        return winner

    def check_tie(self, position, tied, said):
        """Returns the winner, or None if the tiebreak doesn't name all who are tied."""
        announcement = f"TIE at the lowest level: {', '.join(tied)}."
        where = "reserved" if position in self.reserved else "held" if self.held_for else "open"
        kind = f"tie of {'many' if len(tied) > 2 else 'two'}, {where}"
        if not set(tied) <= set(self.tiebreak):
            seen.add(f"unsettled {kind}")
            assert said == [announcement, "No declared tiebreak names them all, so the count stops here."]
            self.expect_row("(undecided)", f"tied: {', '.join(tied)}")
            self.open_tie = tied
            return None

        seen.add(f"settled {kind}")
        winner = min(tied, key=self.tiebreak.index)
        assert said[:-1] == [announcement, f"{winner} is first of these in the tiebreak, and takes position {position}."]
        others = ", ".join(name for name in tied if name != winner)
        self.expect_row(winner, f"tied with {others}; won by the tiebreak")
        return winner

    def raise_supporters(self, position, winner, level, line):
        """Brings the winner's supporters up to the level, and checks the line that lists their ballots."""
        raised = [
            at for at, (_, choice) in enumerate(self.ballots)
            if winner in choice and self.values[self.carries[at]] <= level
        ]
        assert line == f"Ballots that now carry L{position}: {', '.join(str(at + 1) for at in raised)}"
        for at in raised:
            self.carries[at] = f"L{position}"
        self.values[f"L{position}"] = level

    def check_round(self, page):
        """Returns whether the count may go on."""
        position = len(self.listing) + 1
        eligible, body = self.check_heading(position, page)
        if not eligible:
            return self.check_vacancy(position, body)

        table, verdict, *loads = body.split("\n\n")
        said = [line.strip() for line in verdict.splitlines()]
        level, lowest = self.check_contenders(eligible, table)
        winner = self.check_verdict(position, lowest, said)
        if winner is None:
            assert not loads
            return False

        self.raise_supporters(position, winner, level, said[-1])
        self.check_loads(loads[0])
        if position not in self.fixed:
            self.standing.remove(winner)
        return True

    def ending(self):
        """Returns the exit code and the complaint that the count has to end with."""
        filled = len(self.values) - 1
        if self.open_tie:
            return 3, (
                f"phragmen: the count stopped at a tie for position {len(self.listing)}. "
                f"To go on, declare a \"tiebreak:\" that names {', '.join(self.open_tie)}\n"
            )
        if filled < self.positions:
            return 1, f"phragmen: filled only {filled} of {self.positions} position{'s' * (self.positions > 1)}\n"
        unmet = sum(k > len(self.eligible[group]) for targets, group, _ in self.quotas for k, _ in targets)
        if unmet:
            return 5, f"phragmen: there are too few eligible members for {unmet} quota{'s' * (unmet > 1)}\n"
        return 0, ""


def write_file(rng, election):
    """Returns the election as a clerk might type it."""
    gap = lambda: rng.choice(["", " ", " ", "  ", "\t"])
    commas = lambda items: ",".join(f"{gap()}{item}{gap()}" for item in items)
    spellings = [str, str, str.upper, str.lower, lambda name: unicodedata.normalize("NFD", name)]
    typed = lambda chosen: commas(rng.choice(spellings)(name).replace("’", rng.choice("'’‘ʼ")) for name in chosen)
    heading = lambda word: rng.choice([word, word.title(), word.upper()])
    in_top = lambda: f"{heading('in')} {gap()}{heading('top')}"

    # Ballots, reservations, fixed names and quotas keep their order, since the worksheet has them in that order.
    runs = [
        [f"{heading('positions')}:{gap()}{election.positions}"],
        [f"{heading('candidates')}:{commas(election.candidates)}"],
        [
            f"{heading('reserved')} {commas(positions)} {heading('for')} {group}{gap()}:{typed(members)}"
            for positions, group, members in election.reservations
        ],
        [
            f"{heading('quota')} {commas(f'{k} {in_top()} {n}' for k, n in targets)} "
            f"{heading('for')} {group}{gap()}:{typed(members)}"
            for targets, group, members in election.quotas
        ],
        [f"{heading('fixed')} {gap()}{position}{gap()}:{typed([name])}" for position, name in election.fixed],
        [f"{voters}{gap()}:{typed(choice)}" for voters, choice in election.ballots],
        ["", f"# 9: {election.candidates[0]}", "#positions: 99"],
    ]
    for word, chosen in ("withdrawn", election.withdrawn), ("tiebreak", election.tiebreak):
        if chosen or rng.random() < 0.5:
            runs.append([f"{heading(word)}:{typed(chosen)}"])
    if election.ballots and rng.random() < 0.5:
        runs.append([f"{heading('voters')}:{gap()}{sum(voters for voters, _ in election.ballots)}"])
    turns = [run for run in runs for _ in run]
    rng.shuffle(turns)
    ending = rng.choice(["\n", "\r\n"])
    return ending.join(gap() + run.pop(0) for run in turns) + rng.choice(["", ending])


def with_equal_ballots_together(election):
    cast = Counter()
    for voters, choice in election.ballots:
        cast[tuple(name for name in election.candidates if name in choice)] += voters
    return replace(election, ballots=[(voters, list(choice)) for choice, voters in cast.items()])


def with_a_line_for_each_group(election):
    lines = {}
    for targets, group, members in election.quotas:
        lines.setdefault(group.lower(), ([], group, members))[0].extend(targets)
    return replace(election, quotas=list(lines.values()))


def unmet_lines(election, observer):
    """Returns the lines that follow the list, which have the file's order and spelling."""
    eligible = {group.lower(): len(members) for group, members in observer.eligible.items()}
    return "".join(
        f"Quota not met: {k} in top {n} for {group} (eligible members: {eligible[group.lower()]})\n"
        for targets, group, _ in election.quotas
        for k, n in targets
        if k > eligible[group.lower()]
    )


def run_program(file, *options):
    command = [os.environ["PROGRAM"], *options, "-"]
    return subprocess.run(command, input=file, capture_output=True, encoding="utf-8")


def recheck(rng, election):
    """Counts the election, rechecks its worksheet and returns the exit code."""
    file = write_file(rng, election)
    run = run_program(file)
    opening, method, *pages, listing = re.split(r"\n\n(?=METHOD|POSITION|THE LIST)", run.stdout)
    printed = read_election(opening)
    assert printed == with_a_line_for_each_group(with_equal_ballots_together(election)), file
    assert ("the needs add up to the room" in method) == bool(election.quotas)
    assert ("may already carry more" in method) == bool(election.quotas or election.reservations or election.fixed)
    assert ("A fixed name takes its position" in method) == bool(election.fixed)
    assert ("a fixed position isn't open" in method) == bool(election.fixed and election.quotas)

    observer = Observer(printed)
    in_advance = [(group, ", ".join(map(str, positions))) for group, positions in observer.in_advance.items() if positions]
    assert re.findall(r"Reserved for (.+): (.+)", method) == in_advance
    assert ("Subtract the positions reserved for that group" in method) == bool(in_advance)
    goes_on = [observer.check_round(page) for page in pages]
    assert all(goes_on[:-1]) and len(pages) <= election.positions
    assert len(pages) == election.positions or not goes_on[-1]
    unmet = unmet_lines(election, observer)
    assert listing.endswith(unmet) and rows(listing.removesuffix(unmet)) == observer.listing, file
    observer.check_quotas()
    observer.check_fixed()
    assert (run.returncode, run.stderr) == observer.ending(), file

    brief = run_program(file, "--list-only")
    assert (brief.returncode, brief.stderr, "THE LIST\n" + brief.stdout) == (run.returncode, run.stderr, listing)
    return run.returncode


# Some of these look like each other, or like the file's own words.
ODD_NAMES = ["Ann", "Ann Lee", "Zoë", "Zoe", "李明", "7", "#1", "Bo (Jr.)", "Cy: the elder", "tiebreak", "O’Neil", "«Bo»"]
GROUPS = ["youth", "women", "Work for All", "districts 1 and 2"]


def asks_too_much(election):
    reserved = {position for positions, _, _ in election.reservations for position in positions}
    lines = with_a_line_for_each_group(election).quotas
    fixed_in = lambda n, members: sum(at <= n and name in members for at, name in election.fixed)
    reserved_in = lambda n, group: sum(at <= n for at in reserved_for(election.reservations, group))
    return any(
        sum(
            max([0] + [k - fixed_in(n, members) - reserved_in(n, group) for k, n in targets if n <= top])
            for targets, group, members in lines
        )
        > len(set(range(1, top + 1)) - reserved - dict(election.fixed).keys())
        for top in range(1, election.positions + 1)
    )


def with_quotas(rng, election):
    """Adds those of some random quota lines that the file has room for."""
    some = lambda: rng.sample(election.candidates, rng.randint(0, len(election.candidates) // 2 + 1))
    members_of = {group.lower(): some() for group in GROUPS}
    members_of |= {group.lower(): members for _, group, members in election.reservations}
    tops = {group: rng.sample(range(1, election.positions + 1), election.positions) for group in GROUPS}
    for group in rng.choices(GROUPS, k=rng.randint(1, election.positions + 2)):
        taken = [tops[group].pop() for _ in range(rng.randint(1, 2)) if tops[group]]
        targets = [(rng.randint(1, top // 3 + 1), top) for top in taken]
        members = members_of[group.lower()]
        line = (targets, rng.choice([group, group.upper()]), rng.sample(members, len(members)))
        longer = replace(election, quotas=election.quotas + [line])
        if targets and not asks_too_much(longer):
            election = longer
    return election


def with_fixed(rng, election):
    """Adds those of some random fixed lines that can be honored."""
    eligible = set().union(*(choice for _, choice in election.ballots)) - set(election.withdrawn)
    reserved = {position for positions, _, _ in election.reservations for position in positions}
    last = min(election.positions, len(election.candidates))
    count = rng.randint(1, last // 2 + 1)
    for position, name in zip(rng.sample(range(1, last + 1), count), rng.sample(election.candidates, count)):
        longer = replace(election, fixed=election.fixed + [(position, name)])
        is_in_reach = all(
            len((eligible & set(members)) - {late for at, late in longer.fixed if at > n})
            >= min(k, len(eligible & set(members)))
            for targets, _, members in election.quotas
            for k, n in targets
        )
        if name in eligible and position not in reserved and is_in_reach and not asks_too_much(longer):
            election = longer
    return election


def random_election(rng, candidates, lines, most_voters):
    everyone = rng.sample(ODD_NAMES + [f"Name {number}" for number in range(candidates)], candidates)
    some = lambda most: rng.sample(everyone, rng.randint(0, min(most, candidates)))
    positions = rng.randint(candidates // 2 + 1, candidates + 1)
    reservations = []
    groups = [(group, some(4)) for group in GROUPS]
    for position in rng.sample(range(1, positions + 1), rng.randint(0, positions // 2)):
        if reservations and rng.random() < 0.4:
            rng.choice(reservations)[0].append(position)
        else:
            group, members = rng.choice(groups)
            reservations.append(([position], rng.choice([group, group.upper()]), rng.sample(members, len(members))))
    withdrawn = some(rng.choice([1, 1, 3]))
    tiebreak = rng.sample(everyone, candidates - rng.choice([0, 0, 1]))
    ballots = [(rng.randint(1, most_voters), some(6)) for _ in range(lines)]
    return Election(positions, everyone, withdrawn, reservations, tiebreak, ballots)


def draw_plain(rng, _number):
    return random_election(rng, rng.randint(1, 8), rng.randint(0, 12), 4)


def draw_roomy(rng, number, fewest_lines):
    """Every other one has no reservations, which leaves more room for quotas and fixed names."""
    election = random_election(rng, rng.randint(1, 10), rng.randint(fewest_lines, 14), rng.choice([4, 40]))
    return replace(election, reservations=[]) if number % 2 else election


def draw_with_quotas(rng, number):
    return with_quotas(rng, draw_roomy(rng, number, fewest_lines=0))


def draw_with_fixed(rng, number):
    """Two in three have quotas as well."""
    election = draw_roomy(rng, number, fewest_lines=1)
    return with_fixed(rng, with_quotas(rng, election) if number % 3 else election)


def recheck_small_elections(rng):
    """Each kind of election has to end with every exit code that it can."""
    for draw, exit_codes in (draw_plain, {0, 1, 3}), (draw_with_quotas, {0, 1, 3, 5}), (draw_with_fixed, {0, 1, 3, 5}):
        assert {recheck(rng, draw(rng, number)) for number in range(400)} == exit_codes, draw.__name__


def recheck_ties(rng):
    """Some kinds of tie are drawn less than once in a thousand elections, so each has one of its own."""
    for tied in ODD_NAMES[:2], ODD_NAMES[:3]:
        for tiebreak in tied[::-1], tied[1:]:
            for reservations in [], [([1], "youth", tied)]:
                recheck(rng, Election(2, ODD_NAMES, [], reservations, tiebreak, [(2, tied)]))
            ballots = [(2, tied), (3, ODD_NAMES[3:4])]
            recheck(rng, Election(2, ODD_NAMES, [], [], tiebreak, ballots, [([(1, 1)], "youth", tied)]))


def recheck_large_elections(rng):
    """These have fractions of hundreds of digits, and the second has nearly the most voters there can be."""
    recheck(rng, random_election(rng, 60, 1500, 1000))
    recheck(rng, random_election(rng, 25, 64, 2**57 - 1))
    recheck(rng, with_quotas(rng, random_election(rng, 40, 300, 1000)))
    recheck(rng, with_fixed(rng, random_election(rng, 40, 300, 1000)))


# The kinds of round that the small elections and the ties have to reach between them
ROUND_KINDS = {
    "supporters left out",
    "supporters left out after a held position",
    "supporters left out at a fixed position",
    "supporters left out after a fixed position",
    "only fixed names left",
    "held before a fixed position",
    "held before the group's reserved position",
    "held for one group",
    "held for several groups",
    "nobody shut out",
} | {
    f"{fate} tie of {size}, {position}"
    for fate in ("settled", "unsettled")
    for size in ("two", "many")
    for position in ("open", "reserved", "held")
}


def main():
    rng = random.Random(1894)
    recheck_small_elections(rng)
    recheck_ties(rng)
    assert seen == ROUND_KINDS, seen
    recheck_large_elections(rng)


main()
