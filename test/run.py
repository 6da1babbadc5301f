#!/usr/bin/env python3
# Runs the built program, $PROGRAM, over real sockets against the demo's controller.
import json
import os
import pathlib
import random
import subprocess
import sys
import tempfile
import time

DEMO = pathlib.Path(__file__).resolve().parent.parent / "demo"
sys.dont_write_bytecode = True
sys.path.insert(0, str(DEMO))
from controller import DEMO_NUMBERS, Controller


def start(controller, *arguments):
    settings = {"CONTROLLER_URL": f"http://127.0.0.1:{controller.server_port}"}
    command = [os.environ["PROGRAM"], *arguments]
    return subprocess.Popen(command, env={**os.environ, **settings}, stdout=subprocess.PIPE, text=True)


def run(controller, exit_code, *arguments):
    process = start(controller, *arguments)
    output, _ = process.communicate()
    assert process.returncode == exit_code, (process.returncode, output[-2000:])
    return output


def apply_arguments(site, poll):
    return ["apply", site, "--state", tempfile.mkdtemp(dir="."), "--poll", poll]


def kill_after_first_request(controller, arguments):
    process = start(controller, *arguments)
    while not controller.changes and process.poll() is None:
        time.sleep(0.01)
    process.kill()
    process.wait()


def waits_for_the_restart_that_a_killed_run_began(look, shows_early):
    controller = Controller(0, DEMO_NUMBERS, restart_seconds=1, look=look, shows_early=shows_early)
    arguments = apply_arguments(DEMO / "site.json", "20ms")
    kill_after_first_request(controller, arguments)
    controller.restart_seconds = 0.05
    run(controller, 0, *arguments)
    assert len(controller.changes) == 6 and not controller.overlaps, (look, controller.overlaps)


def survives_a_kill_and_a_dead_radio():
    controller = Controller(0, DEMO_NUMBERS, restart_seconds=0.2, broken=["store"])
    arguments = apply_arguments(DEMO / "site.json", "20ms")
    kill_after_first_request(controller, arguments)

    output = run(controller, 1, *arguments, "--timeout", "5s")
    assert "store: is on 5 and needs 6, but has an unconfirmed change" in output, output
    assert controller.changes == [("store", 6), ("press-1", 900), ("press-2", 1), ("press-1", 2)]

    controller.broken.clear()
    run(controller, 0, *arguments)
    assert controller.changes[4:] == [("paint-2", 5), ("paint-1", 4)], controller.changes


class Grid:
    """A square hall, in which each radio has up to eight neighbors."""

    def __init__(self, side, spares=8, trade=None):
        cells = {(x, y): f"r{x}-{y}" for x in range(side) for y in range(side)}

        def within(x, y, hops):
            steps = range(-hops, hops + 1)
            around = [(x + dx, y + dy) for dx in steps for dy in steps if dx or dy]
            return [cells[cell] for cell in around if cell in cells]

        self.near = {name: within(x, y, 2) for (x, y), name in cells.items()}
        self.random = random.Random(side)
        self.before, self.after = self.numbering(), self.numbering()
        if trade:  # Nine numbers repeat across the hall, and each is traded for another.
            self.before = {name: x % 3 * 3 + y % 3 for (x, y), name in cells.items()}
            self.after = {name: trade(number) for name, number in self.before.items()}
        self.file = f"grid-{side}.json"
        site = {
            "neighbors": {name: within(x, y, 1) for (x, y), name in cells.items()},
            "areas": {name: {"radios": within(x, y, 1)} for (x, y), name in cells.items()},
            "numbering": self.after,
            "spares": list(range(900, 900 + spares)),
        }
        pathlib.Path(self.file).write_text(json.dumps(site))

    # Each radio takes the lowest free number, in a random order. Two numberings that are packed so
    # tightly have many circular waits.
    def numbering(self):
        numbers = {}
        for name in self.random.sample(list(self.near), len(self.near)):
            taken = {numbers.get(other) for other in self.near[name]}
            numbers[name] = next(number for number in range(25) if number not in taken)
        return numbers

    def check(self, changes):
        numbers = dict(self.before)
        for name, number in changes:
            assert all(numbers[other] != number for other in self.near[name]), (name, number)
            numbers[name] = number
        assert numbers == self.after


def plan(grid, exit_code, *options):
    output = run(Controller(0, grid.before, 0), exit_code, "plan", grid.file, "--state", ".", *options)
    steps = [line.split() for line in output.splitlines() if " -> " in line]
    return [(words[0].rstrip(":"), int(words[3])) for words in steps], output


def whole_plan(grid, *options):
    changes, _ = plan(grid, 0, *options)
    grid.check(changes)
    return changes


def plans_a_very_large_factory(grid):
    began = time.monotonic()
    steps = whole_plan(grid)
    print(f"planned {len(steps)} changes to 2,025 radios in {time.monotonic() - began:.1f} s")


def whole_numbers_trade_places_with_any_spares(seed):
    draw = random.Random(seed)
    traded = draw.sample(range(9), 9)
    grid = Grid(draw.randint(4, 24), spares=draw.randint(1, 3), trade=lambda number: traded[number])
    changes = whole_plan(grid)

    # The same goes for a run that follows one that was stopped.
    grid.before.update(changes[:draw.randint(0, len(changes))])
    whole_plan(grid)


def gives_up_soon_with_too_few_spares(*options):
    grid = Grid(45, spares=2)
    cpu_before = os.times().children_user
    _, output = plan(grid, 1, *options)
    assert "in a circle that needs a spare" in output
    assert os.times().children_user - cpu_before < 60


def renumbers_a_large_factory():
    grid = Grid(15)
    controller = Controller(0, grid.before, restart_seconds=0)
    run(controller, 0, *apply_arguments(grid.file, "1ms"))
    grid.check(controller.changes)


def stops_before_it_takes_out_a_very_large_factory():
    grid = Grid(45)
    controller = Controller(0, grid.before, restart_seconds=0, broken=grid.before)
    restarting = grid.random.sample(list(grid.before), 40)
    for name in restarting:
        controller.radios[name].update(state="restarting")

    arguments = apply_arguments(grid.file, "20ms")
    output = run(controller, 1, *arguments, "--timeout", "200ms")
    assert "Stopped, because 3 radios were lost." in output and len(controller.changes) == 3
    held_up = {other for name in restarting for other in grid.near[name]} - set(restarting)
    assert not held_up & dict(controller.changes).keys(), controller.changes
    reported = {line.split(":")[0].strip() for line in output.splitlines() if "unknown number" in line}
    assert reported == {name for name in held_up if grid.before[name] != grid.after[name]}

    another = Controller(0, grid.before, restart_seconds=0)
    assert run(another, 3, *arguments) == "" and not another.changes


if __name__ == "__main__":
    for look in ["restarting", "down", "live"]:
        for shows_early in [False, True]:
            waits_for_the_restart_that_a_killed_run_began(look, shows_early)
    survives_a_kill_and_a_dead_radio()
    plans_a_very_large_factory(Grid(45))
    plans_a_very_large_factory(Grid(45, spares=1, trade=lambda number: number % 3 * 3 + number // 3))
    for seed in range(60):
        whole_numbers_trade_places_with_any_spares(seed)
    gives_up_soon_with_too_few_spares()
    renumbers_a_large_factory()
    stops_before_it_takes_out_a_very_large_factory()
