# timetable
Lays out columns of timed entries on one elastic time axis. SPEC.md says what it's for.
