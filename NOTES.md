# Notes

## Open questions
- **What is the controller's API?** SPEC.md gives none, so README.md defines a small one. A real
  controller needs an adapter, or a change to src/controller.stet.
- **What is a "working" area?** It's taken to be one where production is running. The site file says
  which areas are idle, and every other area is working for the whole run.
- **Which numbers exist?** They're taken to be 5G's physical cell identities, 0 to 1007, which
  include LTE's.
- **Should a run give up after several radios fail to return?** SPEC.md says to replan, so it goes
  on for as long as a safe change is left.

## Rules that must always hold
1. No change gives a radio the same number as a neighbor or a neighbor's neighbor.
2. A change that isn't confirmed keeps both its old and its new number reserved, even if the command
   is killed and run again.
3. A working area's last live radio is never restarted.
4. Radios are restarted one at a time. The next waits until the last is back, or has run out of time.
5. A spare number is only borrowed to break a circular wait, by a radio that the plan then takes on
   to its new number.
6. The command reports success only if every radio is confirmed on its new number. Otherwise it says
   which ones remain, and why.
