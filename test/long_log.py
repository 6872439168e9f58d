#!/usr/bin/env python3
# Runs three days of a log with four lines a second through the built program, $PROGRAM. Each hour
# the boat lies at home, runs a mile north at 20 knots, stops and comes back, and on the way out
# the main receiver loses its fix. Only the first line has a date.
import functools, json, operator, os, subprocess, sys

hours = int(sys.argv[1]) if len(sys.argv) > 1 else 72


@functools.lru_cache(maxsize=None)
def checksum(text):
    return functools.reduce(operator.xor, text.encode(), 0)


def nmea(*parts):
    return "$%s*%02X\n" % ("".join(parts), functools.reduce(operator.xor, map(checksum, parts)))


with open("log", "w") as log:
    log.write(nmea("GPZDA,000000,30,12,2026,00,00"))
    for second in range(hours * 3600):
        clock = "%02d%02d%02d" % (second // 3600 % 24, second // 60 % 60, second % 60)
        at = second % 3600
        miles = max(0, min(at - 600, 180, 1560 - at)) / 180
        knots = 20 if 600 <= at < 780 or 1380 <= at < 1560 else 0
        place = "50%09.6f,N,00500.0,W" % (miles * 1852 / 1853.2513)
        status = "V" if 700 <= at < 720 else "A"
        log.write(nmea("GPRMC,", clock, f",{status},{place},{knots},0.0,"))
        log.write(nmea("GNGGA,", clock, f",{place},1,08"))
        log.write(nmea("HEHDT,0.0,T") + nmea("SDDPT,9.5,0.0"))

home = {"name": "Slip", "home": True, "circle": {"centre": [50, -5], "radius_metres": 5}}
with open("station.json", "w") as station:
    json.dump({"name": "Test", "main": ["GP"], "backup": ["GN"], "areas": [home]}, station)

command = [os.environ["PROGRAM"], "log", "--station", "station.json", "--track", "track.csv"]
timeline = subprocess.run(command, check=True, stdout=subprocess.PIPE, text=True).stdout
for words in ["Launched", "Using the backup", "Stopped for 9 min 59 s", "Trip: 15 min 59 s, 1.99 nm."]:
    assert timeline.count(words) == hours, (words, timeline[:1500])
assert "GAP" not in timeline and "Not used" not in timeline and "\n2027-01-01\n" in timeline

with open("track.csv") as track:
    for count, row in enumerate(track):
        pass
assert count == hours * 3600, count
assert abs(float(row.split(",")[12]) - 2 * hours) < 0.001 * hours, row

summary = subprocess.check_output(command + ["--summary"], text=True)
for words in ["Halted until", "Under way: 6 min, 1.99 nm.", "Halted: 9 min 59 s", "backup: 20 s."]:
    assert summary.count(words) == hours, (words, summary[:1500])

last = subprocess.check_output(command + ["--summary", "--trip", "last"], text=True)
assert last.split("\n\n")[1:] == summary.split("\n\n")[-1:], last
with open("track.csv") as track:
    totals = [row.split(",")[12] for row in track][1:]
assert (len(totals), totals[0], totals[-1]) == (960, "0.000", "1.994"), totals

# A row a minute, and the last.
assert subprocess.check_output(command + ["--every", "60"], text=True) == timeline
with open("track.csv") as track:
    thinned = [line.split(",") for line in track][1:]
assert len(thinned) == hours * 60 + 1, len(thinned)
assert all(cells[0].endswith(":00Z") for cells in thinned[:-1])
assert thinned[-1][12] == row.split(",")[12], thinned[-1]
