#!/usr/bin/env python3
# Has the built program, $PROGRAM, plan for large factories with no window.
import random
import sys
import time

sys.dont_write_bytecode = True
from grids import Grid, gives_up_soon_with_too_few_spares, whole_plan


def plans_a_very_large_factory(grid):
    began = time.monotonic()
    steps = whole_plan(grid)
    print(f"planned {len(steps)} changes to 2,025 radios in {time.monotonic() - began:.1f} s")


def whole_numbers_trade_places_with_any_spares(seed):
    draw = random.Random(seed)
    traded = draw.sample(range(9), 9)
    grid = Grid(draw.randint(4, 24), spares=draw.randint(1, 3), trade=lambda number: traded[number])
    changes = whole_plan(grid)

    # The same goes for a run that follows one that was stopped.
    grid.before.update(changes[:draw.randint(0, len(changes))])
    whole_plan(grid)


if __name__ == "__main__":
    plans_a_very_large_factory(Grid(45))
    plans_a_very_large_factory(Grid(45, spares=1, trade=lambda number: number % 3 * 3 + number // 3))
    for seed in range(60):
        whole_numbers_trade_places_with_any_spares(seed)
    gives_up_soon_with_too_few_spares()
