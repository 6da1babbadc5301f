"""Large factories, and the checks of their plans that several scripts make."""
import json
import os
import pathlib
import random
import time

from program import Controller, room_for, run


class Grid:
    """A square hall, in which each radio has up to eight neighbors."""

    def __init__(self, side, spares=8, trade=None):
        cells = {(x, y): f"r{x}-{y}" for x in range(side) for y in range(side)}

        def within(x, y, hops):
            steps = range(-hops, hops + 1)
            around = [(x + dx, y + dy) for dx in steps for dy in steps if dx or dy]
            return [cells[cell] for cell in around if cell in cells]

        self.near = {name: within(x, y, 2) for (x, y), name in cells.items()}
        self.random = random.Random(side)
        self.before, self.after = self.numbering(), self.numbering()
        if trade:  # Nine numbers repeat across the hall, and each is traded for another.
            self.before = {name: x % 3 * 3 + y % 3 for (x, y), name in cells.items()}
            self.after = {name: trade(number) for name, number in self.before.items()}
        self.file = f"grid-{side}.json"
        site = {
            "neighbors": {name: within(x, y, 1) for (x, y), name in cells.items()},
            "areas": {name: {"radios": within(x, y, 1)} for (x, y), name in cells.items()},
            "numbering": self.after,
            "spares": list(range(900, 900 + spares)),
        }
        pathlib.Path(self.file).write_text(json.dumps(site))

    # Each radio takes the lowest free number, in a random order. Two numberings that are packed so
    # tightly have many circular waits.
    def numbering(self):
        numbers = {}
        for name in self.random.sample(list(self.near), len(self.near)):
            taken = {numbers.get(other) for other in self.near[name]}
            numbers[name] = next(number for number in range(25) if number not in taken)
        return numbers

    def check(self, changes):
        numbers = dict(self.before)
        for name, number in changes:
            assert all(numbers[other] != number for other in self.near[name]), (name, number)
            numbers[name] = number
        assert numbers == self.after


def plan(grid, exit_code, *options):
    output = run(Controller(0, grid.before, 0), exit_code, "plan", grid.file, "--state", ".", *options)
    steps = [line.split() for line in output.splitlines() if " -> " in line]
    return [(words[0].rstrip(":"), int(words[3])) for words in steps], output


def whole_plan(grid, *options):
    changes, _ = plan(grid, 0, *options)
    grid.check(changes)
    return changes


def gives_up_soon_with_too_few_spares(*options):
    grid = Grid(45, spares=2)
    cpu_before = os.times().children_user
    _, output = plan(grid, 1, *options)
    assert "in a circle that needs a spare" in output
    assert os.times().children_user - cpu_before < 60


def books_a_window_for_a_very_large_factory(grid):
    began = time.monotonic()
    changes, output = plan(grid, 1, *room_for(500))
    print(f"fitted {len(changes)} changes to 2,025 radios in {time.monotonic() - began:.1f} s")
    assert len(changes) <= 500 and all(grid.after[name] == number for name, number in dict(changes).items())

    minutes = int(output.split()[-2].replace(",", ""))
    changes = whole_plan(grid, *room_for(minutes))
    assert len(changes) == minutes

    # A later window can finish what a run left when it stopped with spares on loan.
    loans = [at for at, (_, number) in enumerate(changes) if number >= 900]
    grid.before.update(changes[:loans[len(loans) // 2] + 1])
    whole_plan(grid, *room_for(10_000))
