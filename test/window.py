#!/usr/bin/env python3
# Runs the built program, $PROGRAM, in maintenance windows on 2,025 radios.
import json
import pathlib
import sys

sys.dont_write_bytecode = True
from grids import Grid, books_a_window_for_a_very_large_factory, gives_up_soon_with_too_few_spares, plan
from program import Controller, apply_arguments, room_for, run, seconds_from_now


def puts_a_thousand_idle_areas_first():
    grid = Grid(45, spares=0, trade=lambda number: number + 10)
    idle = grid.random.sample(list(grid.before), 1000)
    site = json.loads(pathlib.Path(grid.file).read_text())
    site["areas"].update({name: {"radios": [name]} for name in idle})
    pathlib.Path(grid.file).write_text(json.dumps(site))

    changes, _ = plan(grid, 1, *room_for(1000), *(f"--idle={name}" for name in idle))
    assert dict(changes).keys() == set(idle)


def stops_a_very_large_factory_when_the_window_closes():
    grid = Grid(45)
    controller = Controller(0, grid.before, restart_seconds=0.1)
    window = ["--timeout", "30s", "--restart-time", "1s", "--until", seconds_from_now(45)]
    output = run(controller, 1, *apply_arguments(grid.file, "20ms"), *window)
    assert "Stopped, because the window is closing." in output and 0 < len(controller.changes) <= 150


if __name__ == "__main__":
    books_a_window_for_a_very_large_factory(Grid(45))
    gives_up_soon_with_too_few_spares(*room_for(500))
    puts_a_thousand_idle_areas_first()
    stops_a_very_large_factory_when_the_window_closes()
