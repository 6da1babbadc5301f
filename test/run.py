#!/usr/bin/env python3
# Runs the built program, $PROGRAM, over real sockets against the demo's controller.
import sys
import time

sys.dont_write_bytecode = True
from grids import Grid
from program import DEMO, DEMO_NUMBERS, Controller, apply_arguments, radios_reported, run, start


def kill_after_first_request(controller, arguments):
    process = start(controller, *arguments)
    while not controller.changes and process.poll() is None:
        time.sleep(0.01)
    process.kill()
    process.wait()


def waits_for_the_restart_that_a_killed_run_began(look, shows_early):
    controller = Controller(0, DEMO_NUMBERS, restart_seconds=1, look=look, shows_early=shows_early)
    arguments = apply_arguments(DEMO / "site.json", "20ms")
    kill_after_first_request(controller, arguments)
    controller.restart_seconds = 0.05
    run(controller, 0, *arguments)
    assert len(controller.changes) == 6 and not controller.overlaps, (look, controller.overlaps)


def survives_a_kill_and_a_dead_radio():
    controller = Controller(0, DEMO_NUMBERS, restart_seconds=0.2, broken=["store"])
    arguments = apply_arguments(DEMO / "site.json", "20ms")
    kill_after_first_request(controller, arguments)

    output = run(controller, 1, *arguments, "--timeout", "5s")
    assert "store: is on 5 and needs 6, but has an unconfirmed change" in output, output
    assert controller.changes == [("store", 6), ("press-1", 900), ("press-2", 1), ("press-1", 2)]

    controller.broken.clear()
    run(controller, 0, *arguments)
    assert controller.changes[4:] == [("paint-2", 5), ("paint-1", 4)], controller.changes


def renumbers_a_large_factory():
    grid = Grid(15)
    controller = Controller(0, grid.before, restart_seconds=0)
    run(controller, 0, *apply_arguments(grid.file, "1ms"))
    grid.check(controller.changes)


def stops_before_it_takes_out_a_very_large_factory():
    grid = Grid(45)
    controller = Controller(0, grid.before, restart_seconds=0, broken=grid.before)
    restarting = grid.random.sample(list(grid.before), 40)
    for name in restarting:
        controller.radios[name].update(state="restarting")

    arguments = apply_arguments(grid.file, "20ms")
    output = run(controller, 1, *arguments, "--timeout", "200ms")
    assert "Stopped, because 3 radios were lost." in output and len(controller.changes) == 3
    held_up = {other for name in restarting for other in grid.near[name]} - set(restarting)
    assert not held_up & dict(controller.changes).keys(), controller.changes
    reported = radios_reported(output, "unknown number")
    assert reported == {name for name in held_up if grid.before[name] != grid.after[name]}

    another = Controller(0, grid.before, restart_seconds=0)
    assert run(another, 3, *arguments) == "" and not another.changes


if __name__ == "__main__":
    for look in ["restarting", "down", "live"]:
        for shows_early in [False, True]:
            waits_for_the_restart_that_a_killed_run_began(look, shows_early)
    survives_a_kill_and_a_dead_radio()
    renumbers_a_large_factory()
    stops_before_it_takes_out_a_very_large_factory()
