#!/usr/bin/env python3
# Runs the built program, $PROGRAM, with --settle, in real time.
import signal
import sys
import time

sys.dont_write_bytecode = True
from grids import Grid
from program import DEMO, DEMO_NUMBERS, Controller, apply_arguments, run, seconds_from_now, start


class TimedController(Controller):
    """`gaps` has the seconds from each radio's return, when it was first listed, to the next request."""

    def __init__(self, *arguments):
        self.gaps, self.returned_at = [], None
        super().__init__(0, *arguments)

    def finish_restarts(self):
        restarting = len(self.restarts)
        super().finish_restarts()
        if len(self.restarts) < restarting:
            self.returned_at = time.monotonic()

    def change(self, **request):
        if self.returned_at is not None:
            self.gaps.append(time.monotonic() - self.returned_at)
        return super().change(**request)


def lets_a_very_large_factory_settle_until_the_window_closes():
    grid = Grid(45)
    controller = TimedController(grid.before, 0.1)
    window = ["--timeout", "30s", "--restart-time", "1s", "--until", seconds_from_now(45)]
    output = run(controller, 1, *apply_arguments(grid.file, "20ms"), "--settle", "500ms", *window)
    assert "Stopped, because the window is closing." in output
    assert controller.gaps and min(controller.gaps) >= 0.5, controller.gaps


def says_what_it_waits_for_and_stops_at_ctrl_c():
    controller = Controller(0, DEMO_NUMBERS, restart_seconds=0)
    process = start(controller, *apply_arguments(DEMO / "site.json", "20ms"), "--settle", "40s")
    assert "Waiting for store to settle\n" in process.stdout
    process.send_signal(signal.SIGINT)
    assert process.stdout.read().startswith("Stopped early. Remaining, as last seen:\n")
    assert process.wait() == -signal.SIGINT and controller.changes == [("store", 6)]


if __name__ == "__main__":
    lets_a_very_large_factory_settle_until_the_window_closes()
    says_what_it_waits_for_and_stops_at_ctrl_c()
