"""Reads the pages that the caller prints, and checks them as a member of the circle would. It shares
nothing with the library or with the caller's solvers. hosts.sh runs it with the caller's path."""
import itertools
import math
import os
import re
import subprocess
import sys


def run(*args, stdout=subprocess.PIPE):
    command = [sys.argv[1], *map(str, args)]
    return subprocess.run(command, stdout=stdout, stderr=subprocess.PIPE, text=True, timeout=120)


class Sudoku:
    """A fact is (cell, whether it holds the number, number)."""

    costs = {"it fits nowhere else": 1, "no other number fits": 10, "that would leave it no place": 100}

    def __init__(self, text):
        rows = [line.split() for line in text.splitlines() if re.fullmatch(r"[ .?\d]+", line)]
        side, box = len(rows), math.isqrt(len(rows))
        self.cells = [(r, c) for r in range(side) for c in range(side)]
        self.numbers = set(range(1, side + 1))
        self.units = {}
        for r, c in self.cells:
            for name in f"row {r + 1}", f"column {c + 1}", f"box {r // box * box + c // box + 1}":
                self.units.setdefault(name, []).append((r, c))
        self.peers = {a: {b for unit in self.units.values() if a in unit for b in unit} - {a} for a in self.cells}
        self.clues = {((r, c), True, int(rows[r][c])) for r, c in self.cells if rows[r][c].isdigit()}
        self.blanks = {f"r{r + 1}c{c + 1}" for r, c in self.cells if rows[r][c] == "?"}
        assert all(rows[r][c].isdigit() == rows[-1 - r][-1 - c].isdigit() for r, c in self.cells), "not symmetric"

    def read_fact(self, text):
        row, column, verb, number = re.fullmatch(r"r(\d+)c(\d+) (is|isn't) (\d+)", text).groups()
        return (int(row) - 1, int(column) - 1), verb == "is", int(number)

    def options(self, facts):
        options = {cell: set(self.numbers) for cell in self.cells}
        for cell, holds, number in facts:
            if holds:
                options[cell] &= {number}
            for other in self.peers[cell] if holds else [cell]:
                options[other].discard(number)
        return options

    def follows(self, premises, reason, conclusion):
        options, (cell, holds, number) = self.options(premises), conclusion
        if reason == "no other number fits there":
            return holds and options[cell] == {number}
        places = {other for other in self.units[reason.split(" in ")[1]] if number in options[other]}
        if reason.startswith("it fits nowhere else"):
            return holds and places == {cell}
        return not holds and places and places <= self.peers[cell]

    def solutions(self, facts):
        options, filled = self.options(facts), {cell for cell, _, _ in facts}
        choices = [[(cell, True, n) for n in options[cell]] for cell in self.cells if cell not in filled]
        if not choices:
            return [facts]
        for unit in self.units.values():
            for n in self.numbers - {n for cell, _, n in facts if cell in unit}:
                choices.append([(cell, True, n) for cell in unit if n in options[cell]])
        return [found for fact in min(choices, key=len) for found in self.solutions(facts | {fact})]


class Queue:
    """A fact is its own sentence, and is tried on every order that the people could stand in."""

    costs = {"no one else": 1, "no other place": 1, "that would leave no place": 5}

    def __init__(self, text):
        people = re.findall(r"[A-Z][a-z]+", text.split(" are in a queue")[0])
        self.orders = list(itertools.permutations(people))
        self.clues = set(re.findall(r"  - (.*)\.", text))
        self.blanks = set()

    def read_fact(self, text):
        return text

    def is_true(self, fact, order):
        name, verb, first, *rest = fact.split()
        if not rest:
            is_so = order[int(first[0]) - 1] == name
        else:
            gap = order.index(rest[-1]) - order.index(name)
            is_so = abs(gap) == 1 if first == "next" else gap > 0
        return is_so == (verb == "is")

    def fitting(self, facts):
        return [order for order in self.orders if all(self.is_true(fact, order) for fact in facts)]

    def follows(self, premises, reason, conclusion):
        return all(self.is_true(conclusion, order) for order in self.fitting(premises))

    def solutions(self, facts):
        ordinals = "1st 2nd 3rd 4th 5th 6th 7th".split()
        return [{f"{name} is {place}" for name, place in zip(order, ordinals)} for order in self.fitting(facts)]


# Each technique's id and cost.
techniques = {"only-place": (0, 1), "only-number": (1, 10), "locked": (2, 100), "last-choice": (0, 1), "compare": (1, 5)}


def unmet_parts(args, clue_count, costs, needed_costs):
    """Returns the sentences for each part of the lesson in these arguments that a page doesn't meet."""
    for_clues, for_quotas = "", ""
    for at, arg in enumerate(args):
        if arg == "--clues":
            least, most = args[at + 1 : at + 3]
            if clue_count < least:
                for_clues += f" Too few clues: {clue_count} (at least {least})."
            if clue_count > most:
                for_clues += f" Too many clues: {clue_count} (at most {most})."
        if arg == "--use":
            (number, cost), (least, most) = techniques[args[at + 1]], args[at + 2 : at + 4]
            if (count := needed_costs.count(cost)) < least:
                for_quotas += f" Too few needed hints by technique {number}: {count} (at least {least})."
            if (count := costs.count(cost)) > most:
                for_quotas += f" Too many hints by technique {number}: {count} (at most {most})."
    return for_clues + for_quotas


def check(kind, allowed_costs, *args):
    """Checks one page, and returns its exit code and the costs of its hints."""
    page = run(*args)
    head, hints = page.stdout.split("\nHints\n")
    statement, clues = head.split("\n", 1)
    puzzle = kind(clues)
    [solution] = puzzle.solutions(puzzle.clues)
    assert puzzle.blanks == {args[at + 1] for at, arg in enumerate(args) if arg == "--blank"}, args

    known, costs, marks = set(puzzle.clues), [], []
    rests_on = {clue: set() for clue in puzzle.clues}  # For each fact, the hints that it takes to get there.
    for conclusions, reason, mark, premises in re.findall(r"\d+\. (.*): (.*?)( \(not needed\))?\.\n +Uses (.*)\.\n", hints):
        premises = {puzzle.read_fact(text) for text in premises.split(", ")}
        conclusions = {puzzle.read_fact(text) for text in conclusions.split(", ")}
        assert premises <= known, (args, premises - known)
        assert all(puzzle.follows(premises, reason, fact) for fact in conclusions), (args, conclusions)
        for fact in conclusions - known:
            rests_on[fact] = {len(costs)}.union(*(rests_on[premise] for premise in premises))
        known |= conclusions
        marks.append(bool(mark))
        costs += [cost for words, cost in puzzle.costs.items() if reason.startswith(words)]
    assert 2 * len(costs) == hints.count("\n"), args
    assert solution <= known, args
    assert set(costs) <= allowed_costs, args

    needed = set().union(*(rests_on[fact] for fact in solution))
    has_lesson = "--clues" in args or "--use" in args
    assert marks == [has_lesson and at not in needed for at in range(len(costs))], args

    opening, unmet = statement.split(".", 1)
    assert unmet == unmet_parts(args, len(puzzle.clues), costs, [costs[at] for at in needed]), args
    difficulty, easiest, hardest = map(int, re.findall(r"\d+", opening))
    assert difficulty == sum(costs), args
    is_reached = easiest <= difficulty <= hardest and not unmet
    assert statement.startswith("Target reached" if is_reached else "Target missed"), args
    assert page.returncode == (0 if is_reached else 1), args
    return page.returncode, costs


for seed in range(10):
    assert check(Sudoku, {1}, "mini", "easy", seed)[0] == 0
    assert check(Sudoku, {1}, "sudoku", "easy", seed)[0] == 0
    assert check(Sudoku, {1, 10}, "sudoku", "medium", seed)[0] == 0
    status, costs = check(Sudoku, {1, 10, 100}, "sudoku", "hard", seed)
    assert status == 0 and 100 in costs
    assert check(Queue, {1, 5}, "queue", "easy", seed)[0] == 0
    assert check(Queue, {1, 5}, "queue", "hard", seed)[0] == 0

assert check(Sudoku, {1, 10, 100}, "giant", "hard", 1)[0] == 0
assert check(Sudoku, {1, 10, 100}, "sudoku", "hard", 1, 9000, 9999)[0] == 1

# A mini sudoku needs at least 4 clues, so at most 12 cells are left to fill.
assert check(Sudoku, {1}, "mini", "easy", 1, 13, 20) == (1, [1] * 12)

# A seed's page stays the same from one version to the next.
for name, args in {
    "sudoku": "sudoku hard 1",
    "queue": "queue easy 2",
    "missed": "mini easy 1 13 20",
    "lesson": "sudoku hard 1 --use locked 3 4 --clues 28 32",
    "contest": "sudoku hard 1 --blank r5c5",
}.items():
    with open(os.path.join(os.path.dirname(__file__), f"{name}_page.txt")) as expected:
        assert run(*args.split()).stdout == expected.read(), args

# A range that starts at 0 is thinned as far as its top allows. Cells go in pairs, but for the middle one.
status, costs = check(Sudoku, {1}, "sudoku", "easy", 1, 0, 45)
assert status == 0 and sum(costs) in (44, 45), costs
assert 81 - len(Sudoku(run("sudoku", "easy", 1, 0, 45).stdout).clues) == sum(costs)

# Nobody's place is given, so even with every clue, four people take four steps.
assert check(Queue, {1}, "queue", "easy", 1, 0, 3) == (1, [1] * 4)

refused = run("sudoku", "easy", 1, 50, 40)
assert (refused.returncode, refused.stdout) == (2, "")
assert refused.stderr == "No puzzle: the target's easiest difficulty is above its hardest.\n"
assert run("sudoku", "easy", "one").returncode == 2
assert run("sudoku", "hard", 3).stdout == run("sudoku", "hard", 3).stdout

# `check` counts the clues and the hints, so a page that reaches its target does meet its lesson.
for level, allowed_costs, lesson in (
    ("hard", {1, 10, 100}, ("--use", "locked", 3, 4, "--clues", 28, 32)),
    ("medium", {1, 10}, ("--clues", 32, 36, "--use", "only-number", 3, 5)),
):
    statuses = [check(Sudoku, allowed_costs, "sudoku", level, seed, *lesson)[0] for seed in range(1, 21)]
    assert statuses.count(0) >= 18, (level, statuses)

assert check(Queue, {1, 5}, "queue", "hard", 1, "--use", "compare", 15, 16, "--clues", 10, 14)[0] == 0
assert check(Queue, {1, 5}, "queue", "easy", 1, "--use", "compare", 9, 9, "--clues", 0, 1, "--use", "last-choice", 0, 3)[0] == 1
assert check(Sudoku, {1}, "mini", "easy", 1, -5, 20, "--use", "only-place", 13, 2**63 - 1) == (1, [1] * 12)
assert check(Sudoku, {1}, "mini", "easy", 1, "--clues", 17, 20) == (1, [])

# Either option brings the marks, even if it asks for nothing more.
for lesson in ("--clues", 0, 81), ("--use", "locked", 0, 99):
    marked = run("sudoku", "hard", 1, *lesson).stdout
    assert marked != marked.replace(" (not needed)", "") == run("sudoku", "hard", 1).stdout

# `check` also sees that just the chosen cells have a "?", that the hints give them, and that they bring no marks.
for seed in range(1, 101):
    assert check(Sudoku, {1}, "sudoku", "easy", seed, "--blank", "r5c5")[0] == 0

options = "--use", "locked", 3, 4, "--blank", "r5c5", "--clues", 28, 32
statuses = [check(Sudoku, {1, 10, 100}, "sudoku", "hard", seed, *options)[0] for seed in range(1, 21)]
assert statuses.count(0) >= 18, statuses

assert check(Sudoku, {1, 10, 100}, "sudoku", "hard", 1, "--blank", "r1c4", "--blank", "r9c6", "--blank", "r2c3")[0] == 0
assert check(Sudoku, {1}, "giant", "hard", 1, 0, 0, *["--blank", "r16c16", "--blank", "r1c10"] * 5000) == (1, [1] * 4)

# Any cell may be chosen. The one opposite goes with it, even if that misses the target.
mini_cells = [f"r{row}c{column}" for row in range(1, 5) for column in range(1, 5)]
for cell in mini_cells:
    assert check(Sudoku, {1}, "mini", "easy", 1, 0, 0, "--blank", cell) == (1, [1, 1])

for kind, seed, cells in ("mini", 1, mini_cells[:8]), ("sudoku", 16, ["r4c1", "r6c1"]):
    refused = run(kind, "easy", seed, *(word for cell in cells for word in ("--blank", cell)))
    assert (refused.returncode, refused.stdout) == (2, "")
    assert refused.stderr == (
        "No puzzle: the puzzle has a second solution even with every clue given but the blanks and their groups.\n"
        "The blank cells, and the cells opposite them, can't be clues.\n"
    )

for args, complaint in {
    "sudoku easy 1 --use locked 1 2": "No puzzle: technique 2 has a quota, but isn't allowed.",
    "sudoku hard 1 --use locked 1 2 --use locked 1 2": "No puzzle: technique 2 has two quotas.",
    "sudoku hard 1 --use locked 2 1": "No puzzle: the least of the quota for technique 2 is above its most.",
    "sudoku hard 1 --clues 3 2": "No puzzle: the lesson's least number of clues is above its most.",
    "queue easy 1 --use only-place 1 2": "Usage",
    "sudoku hard 1 --use compare 1 2": "Usage",
    "sudoku hard 1 --use locked 1": "Usage",
    "sudoku hard 1 --use locked 0 -1": "Usage",
    "sudoku hard 1 --clues -1 30": "Usage",
    "sudoku hard 1 --clues 30 x": "Usage",
    "sudoku hard 1 --clues 30": "Usage",
    "sudoku hard 1 --clues 28 32 --clues 28 32": "Usage",
    "sudoku hard 1 --clues 28 32 300 700": "Usage",
    "sudoku hard 1 300 --clues 28 32": "Usage",
    "sudoku hard 1 300": "Usage",
    "sudoku hard 1 --hints 1 2": "Usage",
    "mini easy 1 --blank r5c5": "Usage",
    "sudoku easy 1 --blank r0c5": "Usage",
    "sudoku easy 1 --blank r1c10": "Usage",
    "sudoku easy 1 --blank r5c5x": "Usage",
    "sudoku easy 1 --blank r05c5": "Usage",
    "sudoku easy 1 --blank R5C5": "Usage",
    "sudoku easy 1 --blank r4294967301c5": "Usage",
    "sudoku easy 1 --blank": "Usage",
    "queue easy 1 --blank r1c1": "Usage",
}.items():
    refused = run(*args.split())
    assert (refused.returncode, refused.stdout) == (2, "") and refused.stderr.startswith(complaint), refused

# Writes fail here, as on a full disk. A short page only fails at the end, and a long one partway.
with open(os.devnull) as read_only:
    for kind in "mini", "sudoku":
        lost = run(kind, "easy", 1, stdout=read_only)
        assert (lost.returncode, lost.stderr) == (2, "No puzzle: the page couldn't be written.\n"), lost
print("The pages are fair.")
