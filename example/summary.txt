Trip summary for Porthmellin Lifeboat Station
Times are UTC. The numbers in brackets are lines of the log.

Trip 1 of 1
2027-01-07
  23:52:30  Launched from the Boathouse. [lines 33, 37]
  23:52:30  In the Harbour for 3 min 40 s, in 2 visits, last at 00:07:20 on 2027-01-08. [lines 37-373]
  23:56:50  In Gull Rock Bay for 5 min 50 s, in 1 visit, last at 00:02:40 on 2027-01-08. [lines 141-281]
  23:57:40  Halted until 00:01:30 on 2027-01-08, in Gull Rock Bay at 50°04.844'N 005°28.906'W. [lines 161-253]
2027-01-08
  00:07:20  Returned to the Boathouse. [lines 369, 373]
  00:07:20  Trip: 14 min 50 s, 2.36 nm, plus an unknown distance in 1 gap. [lines 37-373]
Totals
  Under way: 10 min, 2.33 nm. [lines 37-373]
  Halted: 3 min 50 s, 0.03 nm. [lines 161-253]
  Not on record: 1 min. [lines 281-285]
  On the backup: 1 min. [lines 89-130]

Not used
  1 line: bad checksum [line 93]
  2 lines: the time isn't known [lines 283, 284]
