# Reviews

## 2027-01-08, at a646d60
**No bug found.** All of this was tried on the built server:
- **Figures.** A separate model of README.md's rules agreed with `report` on 16 random days, with shuffled and late readings, values at the rules' edges, corrections made and removed, and both clock changes. It agreed again after a kill. `demand` found a known line, and picked days were shown at 1.00 °C apart and refused at 1.01.
- **Input.** Wrong tokens, odd numbers and times, the largest datagram, lines of 4,096 and 4,097 bytes, a command cut short, control characters in a note, and periods and corrections from 2010 to 9999.
- **Callers at once.** Of 20 to 30 rival readings, notes or corrections, one was confirmed. The demo house, sent twice by 24 senders at once, gave the same comparison.
- **Storage.** With each data file in turn cut short, altered or removed, the server gave the same answers or an error, or refused to start. It confirmed nothing once its folder was replaced, and a second server on that folder was refused. A linked folder and an earlier release's notebook gave the same answers.
- **Size.** 720 days with all six sensors every 10 seconds took 560 MB of disk and at most 250 MB of memory. Sensors were answered within 20 ms during the slowest reports.

### For the owner to decide
These follow the written rules, so they aren't counted as bugs. Gaps 1 to 6 give a misleading figure with no warning.

The house here runs at a flow of 12, pipes at 40 and 35 °C and 1,380 W, with 5 °C outdoors. If it *cycles*, it runs for ten minutes, and rests for ten at 15 W with no flow and the same temperatures. In 1 to 4, there are six days on each side of a note, no setting changed, and the fault is in the later six.

1. **A stuck sensor gets `It helped.`** With the meter stuck at 15 W for six hours a day, the COP goes from 3.00 to 3.99. With a cycling house's flow stuck at 12, it goes from 2.97 to 5.94. A day's `report` then shows 25 or 50 kWh of heat in standby. Should such a day be a heating day?
2. **A heater in the tank gets `It made things worse.`** An hour a day at 3,000 W, with no flow and the pipes still warm, counts as room heating. The COP for the rooms goes from 3.00 to 2.74. Should a second with no flow be room heating?
3. **A thermometer that drifts gets `It helped.`** With the return 0.3 °C low, the COP goes from 3.00 to 3.18. Is it enough that you can `calibrate` on each side of a change?
4. **A slow radiators' pipe hides every needless restart.** If it's 5 °C under the supply for each cycle's first 100 seconds, they go from 71.8 a day to 0.0, and 8.28 kWh a day counts as hot water. Should so short a spell count as hot water?
5. **Cooling lowers the heating's COP.** Three days at a COP of 3.00 and one July day of cooling (18 and 21 °C, at 600 W) report 2.09. A `report` with no dates includes every summer. Does your heat pump cool?
6. **A meter that's stuck at 0 W adds free heat at each start,** and not only in "the first three minutes" that README.md names. A zero that's read at rest is believed, and stands into the next run. With the demo house's meter read once a minute and stuck for the last three weeks, `report` has 19 kWh for no electricity. The overall COP is 2.99, against 2.94 once those readings are dropped. Is that close enough?
7. **After `threshold`, a long notebook's first report takes minutes.** On the 720 days above it took 148 s, and 138 s after a correction of them all. Half a minute after that, it took 0.02 s. README.md warns of this only for `correct`. Is that too slow for trying out thresholds?

## 2027-01-08, at e5116bc
**One small bug found.** This review looked where the one above didn't, also on the built server:
- **Figures.** A separate model agreed with `days`, `demand` and `compare` on 12 random seasons of 90 days, with tied weather, days at the edge of being heating days, and 35 notes that got every kind of verdict. Another agreed with `calibrate` on 179 random spans, with both clock changes among their days.
- **A failing disk.** With writes cut short, and with "no space" and I/O errors injected into writes and syncs, sensors got `retry`, and the server recovered by itself. No confirmed reading was missing after a kill, or from eight copies of the folder made while it was busy.
- **Callers.** An HTTP request, the server's own pages piped back in, 200 commands sent without waiting, 900 idle connections, a stranger's 50,000 datagrams, IPv6, and a second address of `0.0.0.0`. Each line of `corrections`, sent back to `correct`, got its own number.
- **Long work.** With outdoor readings since 2010, `threshold` and `correct` took under a second, and a shutdown during a report took 3.4 s. After a year was corrected, reports were fast again in about two minutes, even with one asked for every 10 seconds.

### Bug: while the disk stalls, readings without a time are dated late, or refused as conflicts
- **Input.** The five indoor sensors each send a datagram once a second, 0.2 s into it, with a new value and no time. One sync of the disk takes 20 s, as under `strace -f -e inject=fdatasync:delay_enter=20s:when=1 -p PID`. Fourteen seconds into that, at 12:02:39, `outdoor 4.5` is sent once.
- **Right answer.** Each reading that's saved has the second in which it came, and none is a `conflict`. README.md says that "a reading without a time is dated when it arrives", and no sensor sent two values in one second.
- **What it did.** Of 150 indoor readings, 36 got `ok 0 refused 1 line 1 conflict`. The outdoor one got `ok 1`, and `status` dated it 12:02:45.
- **How far it reaches.** It took both fast sensors and a long stall. There were no conflicts with a stall of 5 s, with sensors every 10 seconds, or while 100 senders loaded old logs.

### For the owner to decide
These follow the written rules too. The house is the one above, and in 8 to 11 there are again six days on each side of a note, with the fault in the later six.

8. **A sensor that's silent at rest hides every needless restart.** The house rests for five minutes an hour. If the flow meter sends nothing while no water flows, they go from 23.8 a day to 0.0, and the heat from 91.08 to 99.36 kWh a day. They also go to 0.0 if the electricity meter has no readings at rest, as when it shows -0.4 W, which is refused. Should `compare` show each side's unknown time?
9. **A stuck outdoor thermometer gets `It helped.`** It stays at 5 °C through milder days (a return of 36 °C, at 946 W). Those are paired as similar, with COPs of 3.00 and 3.50. Should a day whose outdoor reading never moves be a heating day?
10. **Glycol gets `It helped.`** If the same heat takes a difference of 5.35 °C instead of 5, the COP goes from 3.00 to 3.21. Does your system hold glycol?
11. **A pause at 210 W isn't a pause.** If a cycling house's pump and standby draw that much, needless restarts go from 71.8 a day to 0.0. What does yours draw at rest? `threshold` has to be above that.
12. **The pause before a short defrost is a needless restart.** With a pause of 30 s and then a defrost of 80 s each hour, all of a day's 24 starts are needless. Are your defrosts ever under 90 seconds?
13. **`demand` doesn't warn of a correction that covers only part of its days,** as `compare` does. Over 13 days that cool from 10 to -2 °C, `add -0.5` on the return for the last seven moves the heat loss from 180 to 228 W a degree, and the need at -10 °C from 4.7 to 5.6 kW. Should it warn?
14. **A log in °F can't be mended,** though README.md says to use `correct` for a wrong unit. An outdoor 41 is saved, and `add -36` is refused. After a `drop`, the right value for that second is a `conflict`, and for the next second it's `ok` but dropped too. Do you need a way to replace a log?
