#!/usr/bin/env python3
# Runs the built program, $PROGRAM, in maintenance windows on 2,025 radios.
import datetime
import json
import pathlib
import sys
import time

sys.dont_write_bytecode = True
from run import Controller, Grid, apply_arguments, gives_up_soon_with_too_few_spares, plan, run, whole_plan


def room_for(changes):
    """The options of a plan whose window has a minute for each of so many changes."""
    start = datetime.datetime(2099, 1, 1, tzinfo=datetime.timezone.utc)
    until = start + datetime.timedelta(minutes=changes)
    return ["--timeout", "1m", "--from", start.isoformat(), "--until", until.isoformat()]


def seconds_from_now(seconds):
    return (datetime.datetime.now().astimezone() + datetime.timedelta(seconds=seconds)).isoformat()


def books_a_window_for_a_very_large_factory(grid):
    began = time.monotonic()
    changes, output = plan(grid, 1, *room_for(500))
    print(f"fitted {len(changes)} changes to 2,025 radios in {time.monotonic() - began:.1f} s")
    assert len(changes) <= 500 and all(grid.after[name] == number for name, number in dict(changes).items())

    minutes = int(output.split()[-2].replace(",", ""))
    changes = whole_plan(grid, *room_for(minutes))
    assert len(changes) == minutes

    # A later window can finish what a run left when it stopped with spares on loan.
    loans = [at for at, (_, number) in enumerate(changes) if number >= 900]
    grid.before.update(changes[:loans[len(loans) // 2] + 1])
    whole_plan(grid, *room_for(10_000))


def puts_a_thousand_idle_areas_first():
    grid = Grid(45, spares=0, trade=lambda number: number + 10)
    idle = grid.random.sample(list(grid.before), 1000)
    site = json.loads(pathlib.Path(grid.file).read_text())
    site["areas"].update({name: {"radios": [name]} for name in idle})
    pathlib.Path(grid.file).write_text(json.dumps(site))

    changes, _ = plan(grid, 1, *room_for(1000), *(f"--idle={name}" for name in idle))
    assert dict(changes).keys() == set(idle)


def stops_a_very_large_factory_when_the_window_closes():
    grid = Grid(45)
    controller = Controller(0, grid.before, restart_seconds=0.1)
    window = ["--timeout", "30s", "--restart-time", "1s", "--until", seconds_from_now(45)]
    output = run(controller, 1, *apply_arguments(grid.file, "20ms"), *window)
    assert "Stopped, because the window is closing." in output and 0 < len(controller.changes) <= 150


if __name__ == "__main__":
    books_a_window_for_a_very_large_factory(Grid(45))
    gives_up_soon_with_too_few_spares(*room_for(500))
    puts_a_thousand_idle_areas_first()
    stops_a_very_large_factory_when_the_window_closes()
