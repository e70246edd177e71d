# Weekly Shift Roster

A library for C++ programs that fills a week's shifts. SPEC.md describes it.
