"""Reads and solves the sample's puzzles, as a member of the circle would. It shares nothing with the
library or with the sample's solvers."""
import itertools
import math
import re


class Sudoku:
    """A fact is (cell, whether it holds the number, number)."""

    costs = {"it fits nowhere else": 1, "no other number fits": 10, "that would leave it no place": 100}

    def __init__(self, text):
        rows = [line.split() for line in text.splitlines() if re.fullmatch(r"[ .?\d]+", line)]
        side, box = len(rows), math.isqrt(len(rows))
        self.cells = [(r, c) for r in range(side) for c in range(side)]
        self.numbers = set(range(1, side + 1))
        self.units = {}
        for r, c in self.cells:
            for name in f"row {r + 1}", f"column {c + 1}", f"box {r // box * box + c // box + 1}":
                self.units.setdefault(name, []).append((r, c))
        self.peers = {a: {b for unit in self.units.values() if a in unit for b in unit} - {a} for a in self.cells}
        self.clues = {((r, c), True, int(rows[r][c])) for r, c in self.cells if rows[r][c].isdigit()}
        self.blanks = {f"r{r + 1}c{c + 1}" for r, c in self.cells if rows[r][c] == "?"}
        assert all(rows[r][c].isdigit() == rows[-1 - r][-1 - c].isdigit() for r, c in self.cells), "not symmetric"

    def read_fact(self, text):
        row, column, verb, number = re.fullmatch(r"r(\d+)c(\d+) (is|isn't) (\d+)", text).groups()
        return (int(row) - 1, int(column) - 1), verb == "is", int(number)

    def options(self, facts):
        options = {cell: set(self.numbers) for cell in self.cells}
        for cell, holds, number in facts:
            if holds:
                options[cell] &= {number}
            for other in self.peers[cell] if holds else [cell]:
                options[other].discard(number)
        return options

    def follows(self, premises, reason, conclusion):
        options, (cell, holds, number) = self.options(premises), conclusion
        if reason == "no other number fits there":
            return holds and options[cell] == {number}
        places = {other for other in self.units[reason.split(" in ")[1]] if number in options[other]}
        if reason.startswith("it fits nowhere else"):
            return holds and places == {cell}
        return not holds and places and places <= self.peers[cell]

    def solutions(self, facts):
        options, filled = self.options(facts), {cell for cell, _, _ in facts}
        choices = [[(cell, True, n) for n in options[cell]] for cell in self.cells if cell not in filled]
        if not choices:
            return [facts]
        for unit in self.units.values():
            for n in self.numbers - {n for cell, _, n in facts if cell in unit}:
                choices.append([(cell, True, n) for cell in unit if n in options[cell]])
        return [found for fact in min(choices, key=len) for found in self.solutions(facts | {fact})]


class Queue:
    """A fact is its own sentence, and is tried on every order that the people could stand in."""

    costs = {"no one else": 1, "no other place": 1, "that would leave no place": 5}

    def __init__(self, text):
        people = re.findall(r"[A-Z][a-z]+", text.split(" are in a queue")[0])
        self.orders = list(itertools.permutations(people))
        self.clues = set(re.findall(r"  - (.*)\.", text))
        self.blanks = set()

    def read_fact(self, text):
        return text

    def is_true(self, fact, order):
        name, verb, first, *rest = fact.split()
        if not rest:
            is_so = order[int(first[0]) - 1] == name
        else:
            gap = order.index(rest[-1]) - order.index(name)
            is_so = abs(gap) == 1 if first == "next" else gap > 0
        return is_so == (verb == "is")

    def fitting(self, facts):
        return [order for order in self.orders if all(self.is_true(fact, order) for fact in facts)]

    def follows(self, premises, reason, conclusion):
        return all(self.is_true(conclusion, order) for order in self.fitting(premises))

    def solutions(self, facts):
        ordinals = "1st 2nd 3rd 4th 5th 6th 7th".split()
        return [{f"{name} is {place}" for name, place in zip(order, ordinals)} for order in self.fitting(facts)]
