# Notes

## Open questions
- **Which pipes have a thermometer?** The spec says only "pipe temperatures". Supply and return alone can't tell a tank that's heated to 50 °C from radiators at 50 °C, which is just this owner's case. So the program needs a third, on the pipe from the three-way valve to the radiators. Without it, every second is unknown.
- **What makes a restart needless?** Here: the compressor stops heating the rooms, and starts heating them again less than 15 minutes later.
- **How similar is "similar"?** Here: two whole days whose mean outdoor temperatures are at most 1 °C apart.
- **Who pays for defrosting and standby?** Here: room heating, even if the ice formed while the tank was heated.
- **Does the tank have a heater of its own on this meter?** Here: power with no flow is room heating, unless the radiators' pipe differs from the supply. That lowers the COP for the rooms, and counts as a start. The alternative is to call it hot water, which would hide a broken flow meter.
- **Does the heat pump ever cool the house?** Here: no, so cooling counts as defrosting, and is subtracted. The alternative is a mode for it, chosen by the outdoor temperature.
- **How closely does the radiators' thermometer follow the supply's?** Here: within 3 °C while the rooms are heated. One that lags by a minute, or reads low, turns room heating into hot water and hides needless restarts. The alternative is a signal from the valve, or a limit that the owner sets.
- **Do the supply's and the return's thermometers agree?** Here: they're taken to. An offset of 0.3 °C can move the COP by a tenth of its value. The alternative is a correction that the owner sets.

## Rules that must always hold
1. My efficiency counts only the seconds in which both heat and electricity were measured.
2. Heat that's taken back for defrosting is subtracted from the heat that I was given.
3. Every second belongs to exactly one mode, or is unknown.
4. My settings are compared only across similar outdoor temperatures.
5. A reading that comes late, twice or out of order gives me the same figures as one that came once, on time.
6. A reading or a note that the server has confirmed is never lost. Every line that a reply counts as `ok` is on disk with the value that I sent, after rounding.
7. No second in which a disbelieved 0 W stands adds heat or electricity to any figure, whenever and in whatever order the readings came.

## Other rules
- Rule 5 needs the reading to carry its own time.
- Values are rounded to hundredths. One that's exactly halfway may go up or down, but the same way each time. A time may be from 2010 until a minute ahead of the server's clock.
- Readings are kept for good, and can't be corrected or removed.
- The heat formula is for plain water, with no glycol and no correction for a thermometer's offset.
- Heat that moves during standby counts, in either direction. A backup heater can't be told from the compressor.
- A start is a running second that follows a standby second, and is counted three minutes later. It's needless only if most of the three minutes before the pause and after it were room heating (or most of a shorter run), and no second of the pause is unknown.
- The mean outdoor temperature includes unknown seconds, even those of a disbelieved 0 W.
- A period is cut off at the present, and its time before the first reading is unknown.
- A fit takes five heating days that span 3 °C, and a demand that rises by at least 1 W for each degree colder.
- A day has one note at most, and a future day has none. A comparison leaves that day out, and stops at the notes before and after it.
- The fit and a comparison's figures for a day are scaled up for unknown time, as if it were like the measured time. A COP and the figures of `report` and `days` never are.
- A verdict is about the COP for the rooms. It takes five pairs, one side winning by more than twice the square root of their number, and a difference of over 3%. If the winning side was milder, the difference also has to be over 8% for each degree that it was.
- A line that isn't a command, or is over 4,096 bytes, closes the owner's connection.
