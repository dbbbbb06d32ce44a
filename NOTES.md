# Notes

## Rules that must always hold
1. My efficiency counts only the seconds in which both heat and electricity were measured.
2. Heat that's taken back for defrosting is subtracted from the heat that I was given.
3. Every second belongs to exactly one mode, or is unknown.
4. My settings are compared only across similar outdoor temperatures.
5. Order doesn't matter. From the moment that a reading, a correction or its removal is confirmed, every figure is what a fresh notebook would give if it had been sent just the corrected readings, once and on time. A reading that comes late or twice needs to carry its own time for that.
6. Nothing that the server has confirmed is lost. My notes are on disk, and so is every line that a reply counts as `ok`, for good, with the value that I sent, after rounding. No correction alters or removes one, so removing a correction undoes it exactly.
7. No second in which a disbelieved 0 W stands adds heat or electricity to any figure.
8. A day whose outdoor temperature never moves is never paired or fitted.
9. In `compare DATE DATE`, a day's column is the same whichever day I set beside it, and whichever I name first.
10. A confirmed reading without a time has the second in which it came.

## Other rules

### Readings and commands
- A value that's exactly halfway between two hundredths may go up or down, but the same way each time.
- Two values for one second also conflict within one datagram, and if they have no time.
- `status` and `conflict` go by the values that were sent, even a disbelieved 0 W or one that's dropped.
- A reading's time may be from 2010 until a minute ahead of the server's clock.
- While 64 datagrams are being saved, 4 MiB of others can wait, each counting for 1 KiB more than its lines. One that doesn't fit isn't saved. Six sensors that each report every second take over ten minutes to fill that.
- A line that isn't a command, or is over 4,096 bytes, closes the owner's connection.

### Reports
- A report with no dates begins on the day of the first reading that isn't dropped. If all are, it says that there are no readings yet.
- A period is cut off at the present, and its time before the first reading is unknown.
- `report` and `days` show a day whose outdoor temperature never moves, like any other.
- Heat that moves during standby counts, in either direction. A backup heater can't be told from the compressor.
- A start is a running second that follows a standby second, and is counted three minutes later. It's needless only if most of the three minutes before the pause and after it were room heating (or most of a shorter run), and no second of the pause is unknown.
- A day's mean outdoor temperature, and whether it moves, go by all of the day's seconds. That includes those whose mode is unknown, and those in which the day before's last reading still stands.

### Fits and comparisons
- The fit and a comparison's figures for a day are scaled up for unknown time, as if it were like the measured time. A COP and the figures of `report` and `days` never are.
- A fit takes five heating days that span 3 °C, and a demand that rises by at least 1 W for each degree colder.
- A day has one note at most, and a future day has none. `compare` with no dates leaves that day out, and stops at the notes before and after it.
- A verdict is about the COP for the rooms. It takes five pairs, one side winning by more than twice the square root of their number, and a difference of over 3%. If the winning side was milder, the difference also has to be over 8% for each degree that it was.
- `compare DATE DATE` shows the earlier day first, whatever notes lie between the two. It gives one error, the first of these: a fault in the command, the earlier day's fault, the later day's, and the weather. A day with a note is refused for its note, even if it isn't a heating day either.
- Its line about the COP goes by the two COPs as they're printed, so 2.996 and 3.004 count as the same.
- The warnings about missed restarts and about corrections follow any verdict, even `Too early to tell`. A comparison with no pairs has neither. The first gives the earlier side's unknown time first.
- The warning that a correction covers only part of the days goes by each correction's own span, whether or not the sensor has readings there. `demand` gives it even after `No fit`, going by the heating days of the period that was asked for.

### Corrections
- A correction is answered with `ok` and its number once it's on disk. Repeating it gives the same number, and no number is used again. One that's refused for an overlap is told the lowest number in its way.
- A correction's decimals are counted without trailing zeros, so `add 0.500` is `add 0.5`. `add 0` and `times 1` are corrections like any other.
- A span's FROM is from 2010 until now. Its TO may be in the future, and 9999-12-31 is the same as `onward`. A minute that comes twice means the first, and one that the clock skips is refused.
- `calibrate` counts real hours, so it refuses `onward`, and two dates of which one has 25 hours. The 600 seconds may lie before its span, and the present second isn't past. A mean that's exactly halfway goes to the even hundredth.
