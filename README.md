# Crew Obstacle Reports

A TCP server where field crews report the heights of trees and roofs along radio link paths.

Send one line for each report, as in `REPORT ridge 340 18.5`. The reply is `OK` once it's on disk.

Planners ask `TALLEST ridge 0 500` or `CLEARS ridge 20`.
