"""Tests the pages that the sample prints. hosts.sh runs it with the sample's path, and the names of some
tests may follow that, as in `python3 test/pages.py dist/circle Blanks`."""
import os
import re
import subprocess
import sys
import unittest
from collections import namedtuple

from member import Queue, Sudoku

circle = sys.argv.pop(1)


def run(*args, stdout=subprocess.PIPE):
    command = [circle, *map(str, args)]
    return subprocess.run(command, stdout=stdout, stderr=subprocess.PIPE, text=True, timeout=120)


# Each technique's id and cost.
techniques = {"only-place": (0, 1), "only-number": (1, 10), "locked": (2, 100), "last-choice": (0, 1), "compare": (1, 5)}


def unmet_parts(args, clue_count, costs, needed_costs):
    """Returns the sentences for each part of the lesson in these arguments that a page doesn't meet."""
    for_clues, for_quotas = "", ""
    for at, arg in enumerate(args):
        if arg == "--clues":
            least, most = args[at + 1 : at + 3]
            if clue_count < least:
                for_clues += f" Too few clues: {clue_count} (at least {least})."
            if clue_count > most:
                for_clues += f" Too many clues: {clue_count} (at most {most})."
        if arg == "--use":
            (number, cost), (least, most) = techniques[args[at + 1]], args[at + 2 : at + 4]
            if (count := needed_costs.count(cost)) < least:
                for_quotas += f" Too few needed hints by technique {number}: {count} (at least {least})."
            if (count := costs.count(cost)) > most:
                for_quotas += f" Too many hints by technique {number}: {count} (at most {most})."
    return for_clues + for_quotas


Checked = namedtuple("Checked", "status costs")


def check(kind, allowed_costs, *args):
    """Checks one page, and returns its exit code and the costs of its hints."""
    page = run(*args)
    head, hints = page.stdout.split("\nHints\n")
    statement, clues = head.split("\n", 1)
    puzzle = kind(clues)
    [solution] = puzzle.solutions(puzzle.clues)
    assert puzzle.blanks == {args[at + 1] for at, arg in enumerate(args) if arg == "--blank"}, args

    known, costs, marks = set(puzzle.clues), [], []
    rests_on = {clue: set() for clue in puzzle.clues}  # For each fact, the hints that it takes to get there.
    for conclusions, reason, mark, premises in re.findall(r"\d+\. (.*): (.*?)( \(not needed\))?\.\n +Uses (.*)\.\n", hints):
        premises = {puzzle.read_fact(text) for text in premises.split(", ")}
        conclusions = {puzzle.read_fact(text) for text in conclusions.split(", ")}
        assert premises <= known, (args, premises - known)
        assert all(puzzle.follows(premises, reason, fact) for fact in conclusions), (args, conclusions)
        for fact in conclusions - known:
            rests_on[fact] = {len(costs)}.union(*(rests_on[premise] for premise in premises))
        known |= conclusions
        marks.append(bool(mark))
        costs += [cost for words, cost in puzzle.costs.items() if reason.startswith(words)]
    assert 2 * len(costs) == hints.count("\n"), args
    assert solution <= known, args
    assert set(costs) <= allowed_costs, args

    needed = set().union(*(rests_on[fact] for fact in solution))
    has_lesson = "--clues" in args or "--use" in args
    assert marks == [has_lesson and at not in needed for at in range(len(costs))], args

    opening, unmet = statement.split(".", 1)
    assert unmet == unmet_parts(args, len(puzzle.clues), costs, [costs[at] for at in needed]), args
    difficulty, easiest, hardest = map(int, re.findall(r"\d+", opening))
    assert difficulty == sum(costs), args
    is_reached = easiest <= difficulty <= hardest and not unmet
    assert statement.startswith("Target reached" if is_reached else "Target missed"), args
    assert page.returncode == (0 if is_reached else 1), args
    return Checked(page.returncode, costs)


class Levels(unittest.TestCase):
    def test_each_level_reaches_its_target(self):
        for kind, allowed_costs, level in (
            (Sudoku, {1}, "mini easy"),
            (Sudoku, {1}, "sudoku easy"),
            (Sudoku, {1, 10}, "sudoku medium"),
            (Queue, {1, 5}, "queue easy"),
            (Queue, {1, 5}, "queue hard"),
        ):
            for seed in range(10):
                with self.subTest(level, seed=seed):
                    self.assertEqual(check(kind, allowed_costs, *level.split(), seed).status, 0)

    def test_a_hard_sudoku_reaches_its_target_by_the_dearest_technique(self):
        for seed in range(10):
            with self.subTest(seed=seed):
                status, costs = check(Sudoku, {1, 10, 100}, "sudoku", "hard", seed)
                self.assertEqual(status, 0)
                self.assertIn(100, costs)

    def test_a_giant_reaches_its_target(self):
        self.assertEqual(check(Sudoku, {1, 10, 100}, "giant", "hard", 1).status, 0)


class Seeds(unittest.TestCase):
    def test_a_seed_repeats_its_page(self):
        self.assertEqual(run("sudoku", "hard", 3).stdout, run("sudoku", "hard", 3).stdout)

    def test_a_page_stays_the_same_from_one_version_to_the_next(self):
        for name, args in {
            "sudoku": "sudoku hard 1",
            "queue": "queue easy 2",
            "missed": "mini easy 1 13 20",
            "lesson": "sudoku hard 1 --use locked 3 4 --clues 28 32",
            "contest": "sudoku hard 1 --blank r5c5",
        }.items():
            with self.subTest(args), open(os.path.join(os.path.dirname(__file__), f"{name}_page.txt")) as expected:
                self.assertEqual(run(*args.split()).stdout, expected.read())

    def test_a_seed_may_be_negative(self):
        self.assertEqual(check(Sudoku, {1}, "mini", "easy", -1), (0, [1] * 10))


class Targets(unittest.TestCase):
    def test_a_target_that_is_out_of_reach_is_missed(self):
        self.assertEqual(check(Sudoku, {1, 10, 100}, "sudoku", "hard", 1, 9000, 9999).status, 1)

    def test_a_miss_on_the_easy_side_is_as_hard_as_it_can_be(self):
        # A mini sudoku needs at least 4 clues, so at most 12 cells are left to fill.
        self.assertEqual(check(Sudoku, {1}, "mini", "easy", 1, 13, 20), (1, [1] * 12))

    def test_a_miss_on_the_hard_side_is_as_easy_as_it_can_be(self):
        # Nobody's place is given, so even with every clue, four people take four steps.
        self.assertEqual(check(Queue, {1}, "queue", "easy", 1, 0, 3), (1, [1] * 4))

    def test_a_range_that_starts_at_0_is_thinned_as_far_as_its_top_allows(self):
        status, costs = check(Sudoku, {1}, "sudoku", "easy", 1, 0, 45)
        self.assertEqual(status, 0)
        self.assertIn(sum(costs), (44, 45))  # Cells go in pairs, but for the middle one.
        self.assertEqual(81 - len(Sudoku(run("sudoku", "easy", 1, 0, 45).stdout).clues), sum(costs))


class Lessons(unittest.TestCase):
    """`check` counts the clues and the hints, so a page that reaches its target does meet its lesson."""

    def test_a_sudoku_lesson_is_met_for_nearly_every_seed(self):
        for level, allowed_costs, lesson in (
            ("hard", {1, 10, 100}, ("--use", "locked", 3, 4, "--clues", 28, 32)),
            ("medium", {1, 10}, ("--clues", 32, 36, "--use", "only-number", 3, 5)),
        ):
            statuses = [check(Sudoku, allowed_costs, "sudoku", level, seed, *lesson).status for seed in range(1, 21)]
            self.assertGreaterEqual(statuses.count(0), 18, (level, statuses))

    def test_a_queue_lesson_is_met(self):
        lesson = "--use", "compare", 15, 16, "--clues", 10, 14
        self.assertEqual(check(Queue, {1, 5}, "queue", "hard", 1, *lesson).status, 0)

    def test_a_miss_states_each_part_that_is_not_met(self):
        lesson = "--use", "compare", 9, 9, "--clues", 0, 1, "--use", "last-choice", 0, 3
        self.assertEqual(check(Queue, {1, 5}, "queue", "easy", 1, *lesson).status, 1)

    def test_a_quota_that_is_out_of_reach_gets_all_the_practice_there_is(self):
        lesson = "--use", "only-place", 13, 2**63 - 1
        self.assertEqual(check(Sudoku, {1}, "mini", "easy", 1, -5, 20, *lesson), (1, [1] * 12))

    def test_more_clues_than_cells_gets_a_finished_grid(self):
        self.assertEqual(check(Sudoku, {1}, "mini", "easy", 1, "--clues", 17, 20), (1, []))

    def test_either_option_marks_needless_hints_even_if_it_asks_for_nothing_more(self):
        plain = run("sudoku", "hard", 1).stdout
        for lesson in ("--clues", 0, 81), ("--use", "locked", 0, 99):
            with self.subTest(lesson):
                marked = run("sudoku", "hard", 1, *lesson).stdout
                self.assertIn(" (not needed)", marked)
                self.assertEqual(marked.replace(" (not needed)", ""), plain)


class Blanks(unittest.TestCase):
    """`check` also sees that just the chosen cells have a "?", that the hints give them, and that they bring no marks."""

    mini_cells = [f"r{row}c{column}" for row in range(1, 5) for column in range(1, 5)]

    def test_a_prize_cell_does_not_cost_an_easy_sudoku_its_target(self):
        for seed in range(1, 101):
            with self.subTest(seed=seed):
                self.assertEqual(check(Sudoku, {1}, "sudoku", "easy", seed, "--blank", "r5c5").status, 0)

    def test_a_hint_gives_the_prize_cell(self):
        page = run("sudoku", "easy", 3, "--blank", "r5c5").stdout
        self.assertRegex(page, "^Target reached: difficulty 45 ")
        self.assertIn("\n 18. r5c5 is 9:", page)

    def test_another_level_with_the_same_seed_gives_the_prize_away(self):
        self.assertIn(((4, 4), True, 3), Sudoku(run("sudoku", "medium", 1).stdout).clues)
        self.assertIn("\n 31. r5c5 is 3:", run("sudoku", "hard", 1, "--blank", "r5c5").stdout)

    def test_a_lesson_with_a_blank_is_met_for_nearly_every_seed(self):
        options = "--use", "locked", 3, 4, "--blank", "r5c5", "--clues", 28, 32
        statuses = [check(Sudoku, {1, 10, 100}, "sudoku", "hard", seed, *options).status for seed in range(1, 21)]
        self.assertGreaterEqual(statuses.count(0), 18, statuses)

    def test_several_cells_may_be_blank(self):
        blanks = "--blank", "r1c4", "--blank", "r9c6", "--blank", "r2c3"
        self.assertEqual(check(Sudoku, {1, 10, 100}, "sudoku", "hard", 1, *blanks).status, 0)

    def test_a_blank_may_be_repeated_more_often_than_there_are_facts(self):
        blanks = ["--blank", "r16c16", "--blank", "r1c10"] * 5000
        self.assertEqual(check(Sudoku, {1}, "giant", "hard", 1, 0, 0, *blanks), (1, [1] * 4))

    def test_any_cell_takes_the_opposite_one_with_it_even_if_that_misses_the_target(self):
        for cell in self.mini_cells:
            with self.subTest(cell):
                self.assertEqual(check(Sudoku, {1}, "mini", "easy", 1, 0, 0, "--blank", cell), (1, [1, 1]))

    def test_blanks_that_leave_a_second_solution_are_refused(self):
        complaint = (
            "No puzzle: the puzzle has a second solution even with every clue given but the blanks and their groups.\n"
            "The blank cells, and the cells opposite them, can't be clues.\n"
        )
        for kind, seed, cells in ("mini", 1, self.mini_cells[:8]), ("sudoku", 16, ["r4c1", "r6c1"]):
            with self.subTest(kind):
                refused = run(kind, "easy", seed, *(word for cell in cells for word in ("--blank", cell)))
                self.assertEqual((refused.returncode, refused.stdout, refused.stderr), (2, "", complaint))


class Refusals(unittest.TestCase):
    def refusal(self, args):
        """Checks that these arguments give no page, and returns the complaint."""
        refused = run(*args.split())
        self.assertEqual((refused.returncode, refused.stdout), (2, ""))
        return refused.stderr

    def assert_usage(self, *commands):
        for args in commands:
            with self.subTest(args):
                self.assertRegex(self.refusal(args), "^Usage")

    def test_a_faulty_request_is_explained(self):
        for args, problem in {
            "sudoku easy 1 50 40": "the target's easiest difficulty is above its hardest",
            "sudoku easy 1 --use locked 1 2": "technique 2 has a quota, but isn't allowed",
            "sudoku hard 1 --use locked 1 2 --use locked 1 2": "technique 2 has two quotas",
            "sudoku hard 1 --use locked 2 1": "the least of the quota for technique 2 is above its most",
            "sudoku hard 1 --clues 3 2": "the lesson's least number of clues is above its most",
        }.items():
            with self.subTest(args):
                self.assertEqual(self.refusal(args), f"No puzzle: {problem}.\n")

    def test_an_unknown_level_gets_the_usage_with_every_level(self):
        self.assert_usage("giant easy 1")
        self.assertEqual(self.refusal("giant easy 1").splitlines()[-7:], [
            "  mini easy: only-place",
            "  sudoku easy: only-place",
            "  sudoku medium: only-place only-number",
            "  sudoku hard: only-place only-number locked",
            "  giant hard: only-place only-number locked",
            "  queue easy: last-choice compare",
            "  queue hard: last-choice compare",
        ])

    def test_a_bad_seed_or_target_gets_the_usage(self):
        self.assert_usage(
            "sudoku easy one",
            "sudoku hard 1 --clues 28 32 300 700",
            "sudoku hard 1 300 --clues 28 32",
            "sudoku hard 1 300",
        )

    def test_a_technique_of_another_kind_gets_the_usage(self):
        self.assert_usage(
            "queue easy 1 --use only-place 1 2",
            "sudoku hard 1 --use compare 1 2",
        )

    def test_a_bad_range_gets_the_usage(self):
        self.assert_usage(
            "sudoku hard 1 --use locked 1",
            "sudoku hard 1 --use locked 0 -1",
            "sudoku hard 1 --clues -1 30",
            "sudoku hard 1 --clues 30 x",
            "sudoku hard 1 --clues 30",
        )

    def test_an_unknown_option_or_a_second_range_of_clues_gets_the_usage(self):
        self.assert_usage(
            "sudoku hard 1 --hints 1 2",
            "sudoku hard 1 --clues 28 32 --clues 28 32",
        )

    def test_a_blank_that_is_not_a_cell_gets_the_usage(self):
        self.assert_usage(
            "mini easy 1 --blank r5c5",
            "sudoku easy 1 --blank r0c5",
            "sudoku easy 1 --blank r1c10",
            "sudoku easy 1 --blank r5c5x",
            "sudoku easy 1 --blank r05c5",
            "sudoku easy 1 --blank R5C5",
            "sudoku easy 1 --blank r4294967301c5",
            "sudoku easy 1 --blank",
            "queue easy 1 --blank r1c1",
        )

    def test_a_page_that_cannot_be_written_is_reported(self):
        # Writes fail here, as on a full disk. A short page only fails at the end, and a long one partway.
        for kind in "mini", "sudoku":
            with self.subTest(kind), open(os.devnull) as read_only:
                lost = run(kind, "easy", 1, stdout=read_only)
                self.assertEqual((lost.returncode, lost.stderr), (2, "No puzzle: the page couldn't be written.\n"))


class Readme(unittest.TestCase):
    def test_its_commands_print_pages_that_begin_as_shown(self):
        # Each block of commands is followed by the start of the last one's page.
        with open(os.path.join(os.path.dirname(__file__), "..", "README.md"), encoding="utf-8") as readme:
            examples = re.findall(r"```sh\n(.*?)```.*?```text\n(.*?)```", readme.read(), re.DOTALL)
        self.assertTrue(examples)
        for commands, shown in examples:
            pages = [run(*args.split()) for args in re.findall(r"^dist/circle ([^#\n]*)", commands, re.MULTILINE)]
            for page in pages:
                self.assertIn("\nHints\n", page.stdout, page.args)
            self.assertEqual(pages[-1].stdout[: len(shown)], shown)


unittest.main()
