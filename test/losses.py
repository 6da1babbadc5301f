#!/usr/bin/env python3
# Runs the built program, $PROGRAM, on 2,025 radios that are lost or whose run is interrupted.
import signal
import sys
import time

sys.dont_write_bytecode = True
from grids import Grid, plan
from program import Controller, apply_arguments, radios_reported, run, start


class ResettingController(Controller):
    """Every radio comes back on 500."""

    def change(self, radio, number, revision):
        return super().change(radio, 500, revision)


class DyingController(Controller):
    """Every radio goes down once it has been listed as back."""

    def finish_restarts(self):
        for name, _ in self.changes:
            if name not in self.restarts:
                self.radios[name].update(state="down")
        super().finish_restarts()


def names_every_clash_and_stops_at_the_limit():
    grid = Grid(45, trade=lambda number: number + 10)
    controller = ResettingController(0, grid.before, restart_seconds=0)
    output = run(controller, 1, *apply_arguments(grid.file, "1ms"), "--max-lost", "12")
    restarted = [name for name, _ in controller.changes]
    assert len(restarted) == 12 and "Stopped, because 12 radios were lost." in output

    expected = []
    for at, name in enumerate(restarted):
        clashes = " and ".join(sorted(set(restarted[:at]) & set(grid.near[name])))
        expected.append("  failed: it came back on 500" + (clashes and f", which clashes with {clashes}"))
    assert [line for line in output.splitlines() if line.startswith("  failed")] == expected


def stops_when_radios_die_after_their_changes():
    grid = Grid(45)
    controller = DyingController(0, grid.before, restart_seconds=0)
    output = run(controller, 1, *apply_arguments(grid.file, "1ms"))
    assert len(controller.changes) == 3 and "Stopped, because 3 radios were lost." in output
    assert output.count("but went down after its change") == 3


def asks_at_ctrl_c_only_for_the_spares_that_plan_does():
    grid = Grid(45, spares=2)
    unbreakable = radios_reported(plan(grid, 1)[1], "needs a spare")
    controller = Controller(0, grid.before, restart_seconds=600)
    process = start(controller, *apply_arguments(grid.file, "20ms"))
    while not controller.changes and process.poll() is None:
        time.sleep(0.01)
    process.send_signal(signal.SIGINT)
    output = process.stdout.read()
    assert process.wait() == -signal.SIGINT and "in a circle whose turn hasn't come" in output
    assert radios_reported(output, "needs a spare") == radios_reported(output, "in a circle") & unbreakable


if __name__ == "__main__":
    names_every_clash_and_stops_at_the_limit()
    stops_when_radios_die_after_their_changes()
    asks_at_ctrl_c_only_for_the_spares_that_plan_does()
