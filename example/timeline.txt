Draft timeline for Porthmellin Lifeboat Station
Times are UTC. The numbers in brackets are lines of the log.

2027-01-07
  23:51:00  First position, in the Boathouse at 50°06.000'N 005°30.000'W. [line 1]
  23:52:30  Launched from the Boathouse. [lines 33, 37]
  23:54:20  Left the Harbour. [lines 77, 81]
  23:54:50  Using the backup receiver: nothing usable from the main. [lines 89, 94]
  23:55:00  Using the main receiver. [line 97]
  23:55:40  Using the backup receiver: the main has no fix. [lines 113, 114]
  23:56:30  Using the main receiver. [line 133]
  23:56:50  Entered Gull Rock Bay. [lines 137, 141]
  23:57:40  Stopped for 3 min 50 s, in Gull Rock Bay at 50°04.844'N 005°28.906'W. [lines 161-253]

2027-01-08
  00:01:40  Under way again. [lines 253, 257]
  00:02:40  GAP of 1 min, until 00:03:40: no usable position was recorded. [lines 281-285]
  00:03:40  Left Gull Rock Bay at some time in the gap since 00:02:40. [lines 281, 285]
  00:05:20  Entered the Harbour. [lines 321, 325]
  00:07:20  Returned to the Boathouse. [lines 369, 373]
  00:07:20  Trip: 14 min 50 s, 2.36 nm, plus an unknown distance in 1 gap. [lines 37-373]
  00:08:20  Last position, in the Boathouse at 50°06.000'N 005°29.972'W. [line 397]

Not used
  1 line: bad checksum [line 93]
  2 lines: the time isn't known [lines 283, 284]
