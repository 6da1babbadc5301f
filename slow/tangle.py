#!/usr/bin/env python3
# Plans windows for 2,025 radios whose circles all overlap, with one spare. Run it in an empty
# folder, with $PROGRAM naming the built program.
import pathlib
import sys

sys.dont_write_bytecode = True
sys.path.insert(0, str(pathlib.Path(__file__).resolve().parent.parent / "test"))
from grids import Grid, books_a_window_for_a_very_large_factory

books_a_window_for_a_very_large_factory(Grid(45, spares=1, trade=lambda number: number % 3 * 3 + number // 3))
