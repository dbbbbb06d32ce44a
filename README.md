# Heat Pump Season Notebook

A server that joins separate heat and electricity readings, to measure a home heat pump's real efficiency and learn how much warmth the house needs. Sensors send their readings over UDP. You note each change to the settings, and it tells you whether the change helped.

## Try it
Build it with `stet build`, and start it:

    export SENSOR_TOKEN=only-for-this-demo
    tmp/main --sensors 127.0.0.1:7300 --port 7301 --data tmp/demo &

Once it says that it's ready, fill it with six weeks of a made-up row house, and ask:

    demo/house.py 7300 7301
    demo/ask.py 7301 report
    demo/ask.py 7301 demand
    demo/ask.py 7301 compare

The last one prints this, with a date three weeks ago:

    == 2026-12-18  radiators from 50 to 40 °C
    16 pairs of similar days  before  after
    outdoors °C                  4.2    4.2
    radiators °C                49.5   39.6
    heat kWh a day             51.01  50.84
    electricity kWh a day      17.79  14.55
    needless restarts a day     28.1   28.4
    COP for the rooms           2.87   3.49
    It helped. The COP rose in 16 pairs, and fell in 0.

For a real house, choose a random token of 16 characters or more with no spaces, a new data folder, and `--sensors 0.0.0.0:7300`. The token isn't encrypted, so keep that port on your own network.

## Sensors
| Name | Measures | Range | A reading stands for |
|-|-|-|-|
| `flow` | the water through the heat pump | 0 to 200 L/min | 2 minutes |
| `supply_pipe` | the water that leaves it, before the three-way valve | -30 to 80 °C | 2 minutes |
| `return_pipe` | the water that comes back to it | -30 to 80 °C | 2 minutes |
| `radiator_pipe` | the pipe from that valve to the radiators | -30 to 80 °C | 2 minutes |
| `electricity` | all that the heat pump draws | 0 to 30,000 W | 2 minutes |
| `outdoor` | the air outside | -50 to 60 °C | 30 minutes |

Each can report at its own rate, and a reading stands until the next or until its time is up. Every 10 to 30 seconds is enough to catch a defrost.

Before you install them:
- **Sensors must keep reporting at rest.** One that falls silent makes the pause unknown, which hides its needless restart. A meter's -0.4 W is refused, so have it send 0.
- **The third thermometer is needed,** on the radiators' pipe, to tell the rooms from the tank. Without it, every second is unknown.
- **It has to follow the supply within 3 °C** while the rooms are heated. One that lags by a minute, or reads low, turns room heating into hot water and hides needless restarts.
- **The supply's and the return's thermometers are taken to agree.** An offset of 0.3 °C can move the COP by a tenth of its value, so [find it and correct it](#correcting-a-sensor).
- **A heater in the tank may count as room heating,** if it's on the same meter. That lowers the COP for the rooms, and counts as a start.
- **Cooling counts as defrosting,** and is subtracted from the heat.
- **The heat formula is for plain water,** with no glycol.

A datagram has the token, and then lines of `NAME VALUE [UNIX_SECONDS]`. A reading without a time is dated when it arrives, however slow the disk is. One with a time may come late, twice or out of order, so you can load old logs too. In bash:

    echo "$SENSOR_TOKEN outdoor 4.5" > /dev/udp/127.0.0.1/7300
    demo/ask.py 7301 status

| Reply | Meaning |
|-|-|
| `ok 3` | All three readings are on disk, with the values that you sent |
| `ok 2 refused 1 line 3 out_of_range` | The good lines are on disk, and it names the first bad one. The other reasons are `malformed`, `unknown_sensor`, `too_early`, `in_the_future` and `conflict` |
| `retry` | Saving failed, so send it again |
| nothing | The token is wrong, a datagram was lost, or too many are waiting for the disk |

A sensor has one value for a second, rounded to hundredths. The same value again is `ok`. A different one is a `conflict`, and the first is kept, also within one datagram and for readings without a time.

So check a log's units before you load it, since you can't send it again:
- **[`correct`](#correcting-a-sensor) can mend `flow` or `electricity` in a multiple of its unit,** such as kW (`times 1000`), L/s (`times 60`) or m³/h (`times 16.667`). That's only for the lines that were saved. A value outside the sensor's range is refused, as most are in L/h.
- **Temperatures in °F or kelvin must be converted to °C before you send them.** `correct` can only add up to 20 degrees to a thermometer, in either direction.
- **A dropped span can't be refilled.** A `drop` keeps what was sent, so the right value for the same second is a `conflict`, and one for any other second of the span is dropped too.

## Commands
Connect to `--port` from the same machine, which needs no sign-in. A command is one line, and its reply ends with an empty line. A date is `2027-01-31`, `today` or `yesterday`, in Dutch time.

    status              each sensor's latest reading
    report [FROM [TO]]  efficiency and restarts: ever, on one day, or from one day to another
    days [FROM [TO]]    the same, with a line for each day
    demand [FROM TO]    how much heat the house needs, against the outdoor temperature
    note DATE TEXT      write down what you changed in the settings that day
    forget DATE         remove that day's note
    notes               list the notes
    compare             before and after each noted change, in similar weather
    compare DATE DATE   two days that you pick, in similar weather
    threshold WATTS     set the electricity use from which the compressor counts as running
    correct SENSOR FROM TO add DEGREES
                        mend a thermometer's readings
    correct SENSOR FROM TO times FACTOR
                        mend the readings of flow or electricity
    correct SENSOR FROM TO drop
                        count a sensor's readings as never sent
    corrections         list the corrections
    uncorrect NUMBER    remove a correction
    calibrate FROM TO   how far the pipes disagree while the water circulates in standby

## Comparing two days
For a first look at a change, or at several together, pick a day of each setting:

    demo/ask.py 7301 compare 2026-01-02 2026-01-06

    day                      2026-01-02  2026-01-06
    outdoors °C                     5.0         5.0
    radiators °C                   50.0        40.0
    heat kWh a day                99.36       99.36
    electricity kWh a day         39.74       33.12
    needless restarts a day         0.0         0.0
    COP for the rooms              2.50        3.00
    The COP rose by 0.50.

The dates may come in either order, with any notes between them. One pair gets no verdict. You get an `error:` that says why, unless:
- Both are [heating days](#what-the-figures-mean), and neither has a note.
- Their mean outdoor temperatures are at most 1 °C apart, since milder weather alone raises the COP. `days` lists each day's.

## Correcting a sensor
To find a thermometer's offset, let the water circulate with the compressor off for half an hour. The pipes should then agree. Ask how far they didn't:

    demo/ask.py 7301 calibrate 2026-01-15T01:00 2026-01-15T01:30

    Seconds counted: 1200
    return_pipe minus supply_pipe: 0.50 °C
    radiator_pipe minus supply_pipe: -0.25 °C

Add the opposite of each difference, from the day that the thermometer was installed:

    demo/ask.py 7301 correct return_pipe 2026-01-01 onward add -0.5
    demo/ask.py 7301 correct radiator_pipe 2026-01-01 onward add 0.25

`calibrate` goes by the corrected readings, so it now shows 0.00 for both. Its span is 48 hours at most. A second counts if it's past, and if it and the 600 seconds before it are all standby with a flow above 0.

A correction applies to the sensor's readings that are dated in its span, including those that arrive later. It's answered with `ok` and its number once it's on disk. Repeating it gives the same number, and no number is used again.
- **FROM and TO** are each a date, or a Dutch minute such as `2026-01-15T01:30`. A TO date is included whole, and a TO minute is left out. A minute that comes twice means the first, and one that the clock skips is refused. FROM is from 2010 until now. TO may be in the future, or `onward`.
- **`add`** is for the four thermometers, from -20 to 20, with two decimals at most.
- **`times`** is for `flow` and `electricity`, from 0.001 to 1000, with three decimals at most. The product is rounded to hundredths, and an exact half goes up. A log in kW takes `times 1000`, though it was saved only to the nearest 10 W.
- **`drop`** makes a reading count as never sent, as for a stuck flow meter's hours. So does a corrected value outside its sensor's range.

A `drop` may overlap anything, and wins. Otherwise, two corrections of one sensor can't share a second, so to change one, `uncorrect` it first.

Every figure goes by the corrected readings, at once. After a long span is corrected, reports are slower for a minute or two. What was sent is kept, so `uncorrect` undoes a correction exactly, and `status` and `conflict` go by the values that were sent.

A correction can itself look like a gain. So if an `add` or a `times` has some but not all of the paired days' seconds, `compare` adds `Correction 1 covers only part of these days.` at the end, with or without dates. It can also bend a fit, so `demand` ends with the same warning, even after `No fit`, going by the heating days of the period that you asked for.

A notebook from a release without `correct` opens with no corrections. Once you've made one, that release refuses the data, so copy the folder first if you may go back.

A notebook from a release that doesn't notice a stuck outdoor thermometer opens too, and reports are slower for the first few minutes, while its hours are summarized again. That release then refuses the data, so copy the folder first here as well.

## What the figures mean
Heat is flow × (supply − return) × 4.14 kJ for each litre and degree. The COP is heat delivered per unit of electricity, and the COP "for the rooms" covers everything but hot water, so the rooms bear all defrosting and standby. Each second gets the first of these that fits:

1. **Unknown,** if any sensor but `outdoor` has no reading that stands, or the electricity meter's is a 0 W that isn't believed.
2. **Standby,** if it draws less than the threshold. That's 200 W until you change it, and a change applies to the past too.
3. **Defrost,** if water flows, and leaves at least 0.5 °C colder than it came.
4. **Hot water,** if the radiators' pipe is more than 3 °C from the supply. The two are also compared as they stood at the older of their latest readings, if both had a value then, and the smaller difference counts. So if both say 30 °C, and the supply says 50 °C ten seconds later, it's room heating until the radiators' pipe reports again.
5. **Room heating.**

A meter that's stuck at 0 W would make the heat look free. So a reading of exactly 0 W, after rounding to hundredths, *isn't believed* if both of these hold:
- In the reading's own second, the flow, the supply and the return each have a value, and the water carries at least 1,000 W of heat, in either direction.
- The meter has no reading above 0 W dated 1 to 180 seconds before it. This spares a meter that really shows 0 W at rest, while the last heat runs out after a stop.

Such a reading is still confirmed and kept, and `status` shows it. The rule has its limits: the first three minutes still count, and a meter that's stuck at another value, or a stuck flow meter, isn't noticed.

A restart is *needless* if the compressor rested for under 15 minutes between two spells of room heating. Unknown time can hide one, so if either side's days average 1,800 unknown seconds or more, `compare` adds this line, with the earlier side first:

    Restarts may be missed: 0.0 and 1.3 hours a day are unknown.

It follows the verdict, or the line about two picked days' COP, and comes before any warning about a correction.

`demand` and `compare` use *heating days*: finished days with at least an hour of room heating, at a COP of 0.5 or more, on which the mode and the outdoor temperature were each known 90% of the time.

A stuck outdoor thermometer would make milder days look similar. So a day isn't a heating day if its outdoor temperature, after corrections, has the same value in every second in which it's known. `report` and `days` still show it. The rule has its limit: a thermometer that sticks for part of a day, or jitters, isn't noticed.

With no dates, `compare` pairs days from before and after a change whose mean outdoor temperatures are at most 1 °C apart, closest first, and ignores the rest.

## What's proved, and what's tested
Proved, from the saved readings and corrections to each day's totals (`State.summarize`):
- The readings that count are just the corrected ones, by the rules for `add`, `times` and `drop` above.
- A sensor's value in a second is its latest reading, for as long as the table above says. A second is measured exactly when all five indoor sensors have one, and the meter's is believed.
- A second in which a disbelieved 0 W stands is unknown, and adds no heat or electricity to any total.
- Every second is counted once, as unknown or in the mode that the list above gives it.
- Heat follows the formula above. Heat and electricity are added up over the same seconds, which are the measured ones, and go to their second's mode.
- A second of defrosting lowers the heat, overall and for the rooms, by the heat that it took back.
- The totals, with those for starts and temperatures, depend only on the corrected readings and on the threshold. So it doesn't matter when or in what order readings and corrections were saved, or whether a correction was made and removed. Of two that conflict, though, only the first is saved.
- The totals say that the outdoor temperature moved exactly when, by the corrected readings, it had two different values in their seconds.
- The summary that's saved for each hour, to make reports fast, is never out of date.
- There are never more needless restarts than starts.

Proved, of what else goes by the corrected readings:
- The search for where a report with no dates begins finds the hour of the first reading that counts.
- `calibrate` counts a second of its span exactly when that second and the 600 before it are all standby with a flow above 0. It adds up both differences over those seconds.

Proved, of `demand` and both forms of `compare`:
- A day is fitted or paired only if its totals say that the outdoor temperature moved.

Proved, of `compare` with no dates:
- Paired days are at most 1 °C apart, each by its own mean over at least 90% of its time.
- They lie on either side of the change, with no other noted change on or between them.

Proved, of `compare DATE DATE`:
- A table is made only of the two days that you named, with the earlier first. Their mean outdoor temperatures are at most 1 °C apart, and neither has a note.
- Two heating days are refused only for a note or the weather. Looking up the days and their notes is only tested.

Proved, of what's saved:
- Recording a reading adds it, unless its sensor has one for that second. No change alters or removes a saved reading, which is also checked at run time, on every save.
- Once a datagram is recorded, every line that counts as `ok` is in the notebook with its value. A line with a valid sensor, value and time is refused only if that sensor has another value for that second.
- Adding a note overwrites none, and forgetting one removes no other. Recording a reading, summarizing an hour, setting the threshold, and making or removing a correction leave the notes as they were.
- A valid new correction is refused exactly when it shares a second with another of the same sensor, and neither is a `drop`. The lowest such number is named.
- A refused or repeated correction changes nothing. A new one gets the next number, from a count that never goes down. Making or removing one changes no other.

The proofs take the store's tables on trust, and say nothing about a call that panics. The one about saved summaries starts from an empty notebook, and nothing checks them at run time.

The rest is only tested:
- Reading datagrams and commands, including which are valid, and wording the replies.
- Which seconds make up a day, a period or a span, and that `calibrate` stops at the present.
- What makes a start, and which are needless.
- The way from the days' totals to a printed page, including adding up several days, the COPs, the fit, the verdict and the warnings about missed restarts and corrections.
- That a picked day's column is the same beside any day, and the line about how the COP moved.
- The other rules for heating days, that a day which meets them all is used, and that similar days do get paired and none twice.
- That a reading without a time gets the second in which it came, even while the disk stalls.
- That an earlier release's summaries are made again.
- That what's confirmed survives a crash, a power failure or a full disk.

test/season.py checks the built server against the made-up house's true figures, and test/stall.py holds up its disk, if strace is installed. The server hasn't been tried on a real heat pump.
