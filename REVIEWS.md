# Reviews

## 2027-01-08, at a646d60
**No bug found.** All of this was tried on the built server:
- **Figures.** A separate model of README.md's rules agreed with `report` on 16 random days, with shuffled and late readings, values at the rules' edges, corrections made and removed, and both clock changes. It agreed again after a kill. `demand` found a known line, and picked days were shown at 1.00 °C apart and refused at 1.01.
- **Input.** Wrong tokens, odd numbers and times, the largest datagram, lines of 4,096 and 4,097 bytes, a command cut short, control characters in a note, and periods and corrections from 2010 to 9999.
- **Callers at once.** Of 20 to 30 rival readings, notes or corrections, one was confirmed. The demo house, sent twice by 24 senders at once, gave the same comparison.
- **Storage.** With each data file in turn cut short, altered or removed, the server gave the same answers or an error, or refused to start. It confirmed nothing once its folder was replaced, and a second server on that folder was refused. A linked folder and an earlier release's notebook gave the same answers.
- **Size.** 720 days with all six sensors every 10 seconds took 560 MB of disk and at most 250 MB of memory. Sensors were answered within 20 ms during the slowest reports.

### For the owner to decide
These follow the written rules, so they aren't counted as bugs. Gaps 1 to 6 give a misleading figure with no warning.

The house here runs at a flow of 12, pipes at 40 and 35 °C and 1,380 W, with 5 °C outdoors. If it *cycles*, it runs for ten minutes, and rests for ten at 15 W with no flow and the same temperatures. In 1 to 4, there are six days on each side of a note, no setting changed, and the fault is in the later six.

1. **A stuck sensor gets `It helped.`** With the meter stuck at 15 W for six hours a day, the COP goes from 3.00 to 3.99. With a cycling house's flow stuck at 12, it goes from 2.97 to 5.94. A day's `report` then shows 25 or 50 kWh of heat in standby. Should such a day be a heating day?
2. **A heater in the tank gets `It made things worse.`** An hour a day at 3,000 W, with no flow and the pipes still warm, counts as room heating. The COP for the rooms goes from 3.00 to 2.74. Should a second with no flow be room heating?
3. **A thermometer that drifts gets `It helped.`** With the return 0.3 °C low, the COP goes from 3.00 to 3.18. Is it enough that you can `calibrate` on each side of a change?
4. **A slow radiators' pipe hides every needless restart.** If it's 5 °C under the supply for each cycle's first 100 seconds, they go from 71.8 a day to 0.0, and 8.28 kWh a day counts as hot water. Should so short a spell count as hot water?
5. **Cooling lowers the heating's COP.** Three days at a COP of 3.00 and one July day of cooling (18 and 21 °C, at 600 W) report 2.09. A `report` with no dates includes every summer. Does your heat pump cool?
6. **A meter that's stuck at 0 W adds free heat at each start,** and not only in "the first three minutes" that README.md names. A zero that's read at rest is believed, and stands into the next run. With the demo house's meter read once a minute and stuck for the last three weeks, `report` has 19 kWh for no electricity. The overall COP is 2.99, against 2.94 once those readings are dropped. Is that close enough?
7. **After `threshold`, a long notebook's first report takes minutes.** On the 720 days above it took 148 s, and 138 s after a correction of them all. Half a minute after that, it took 0.02 s. README.md warns of this only for `correct`. Is that too slow for trying out thresholds?
