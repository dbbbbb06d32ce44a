# Heat Pump Season Notebook

This server tells you whether a change to your heat pump's settings, such as cooler radiators, has helped. Your sensors send it water flow, temperatures and electricity use over UDP. From those it works out the COP, which is the heat delivered per unit of electricity, counts needless restarts, and learns how much warmth the house needs. You note each change, and it compares the days before and after it in similar weather.

It hasn't been tried on a real heat pump, so read [its limits](#limits) and [what's proved](#whats-proved-and-whats-only-tested) before you rely on it.

## Try it
Build it and start it, in bash:

    stet build
    export SENSOR_TOKEN=only-for-this-demo
    tmp/main --sensors 127.0.0.1:7300 --port 7301 --data tmp/demo &

It warns about `DATA_THERE` and `BACKUP_SENT`, which [only matter for real data](#starting-the-server). Once it says that it's ready, fill it with the last six weeks of a made-up row house, and ask:

    demo/house.py 7300 7301
    demo/ask.py 7301 report
    demo/ask.py 7301 demand
    demo/ask.py 7301 compare

The last command prints this, though the date and the last digits depend on when you run it:

    == 2026-12-18  radiators from 50 to 40 °C
    16 pairs of similar days  before  after
    outdoors °C                  4.2    4.2
    radiators °C                49.5   39.6
    heat kWh a day             51.01  50.84
    electricity kWh a day      17.79  14.55
    needless restarts a day     28.1   28.4
    COP for the rooms           2.87   3.49
    It helped. The COP rose in 16 pairs, and fell in 0.

For a first look at a change, or at several together, you can also pick two days. That gives the same kind of table and says how far the COP moved, but gives no verdict. With GNU `date`, this picks two mild days of the demo:

    demo/ask.py 7301 compare $(date -uI -d '38 days ago') $(date -uI -d '11 days ago')

## Use it for your own house

### Starting the server
Choose a new data folder, a random token of 16 characters or more with no spaces, and `--sensors 0.0.0.0:7300`. The token isn't encrypted, so keep that port on your own network. Two settings answer the warnings that you see at a start:
- **Set `DATA_THERE=1` after the first start.** The server then refuses to start if its data is missing, where a mistyped folder would otherwise give you an empty notebook.
- **`BACKUP_SENT` is about backups,** which the server doesn't make by itself. If you send them with the script from `stet deploy backup`, set it to the folder where that writes its receipt. If you make your own, or need none, set it to `none`.

### Upgrading
Copy the data folder first if you may go back. Any earlier release's notebook opens, but a release without `correct` refuses the data once you've made a correction. A release that doesn't notice a stuck outdoor thermometer refuses it once its hours have been summarized again, which happens in the first few minutes, and makes reports slower meanwhile.

### Sending readings
You need six sensors. Each can report at its own rate, and a reading stands until the next or until its time is up. Every 10 to 30 seconds is enough to catch a defrost.

| Name | Measures | Range | A reading stands for |
|-|-|-|-|
| `flow` | the water through the heat pump | 0 to 200 L/min | 2 minutes |
| `supply_pipe` | the water that leaves it, before the three-way valve | -30 to 80 °C | 2 minutes |
| `return_pipe` | the water that comes back to it | -30 to 80 °C | 2 minutes |
| `radiator_pipe` | the pipe from that valve to the radiators | -30 to 80 °C | 2 minutes |
| `electricity` | all that the heat pump draws | 0 to 30,000 W | 2 minutes |
| `outdoor` | the air outside | -50 to 60 °C | 30 minutes |

A datagram has the token, and then lines of `NAME VALUE [UNIX_SECONDS]`. A reading without a time is dated when it arrives. One with a time may come late, twice or out of order, so you can load old logs too.

    echo "$SENSOR_TOKEN outdoor 4.5" > /dev/udp/127.0.0.1/7300
    demo/ask.py 7301 status

| Reply | Meaning |
|-|-|
| `ok 3` | All three readings are on disk. |
| `ok 2 refused 1 line 3 out_of_range` | The good lines are on disk, and it names the first bad one. The other reasons are `malformed`, `unknown_sensor`, `too_early`, `in_the_future` and `conflict`. |
| `retry` | Saving failed, so send it again. |
| nothing | The token is wrong, a datagram was lost, or too many are waiting for the disk. |

A sensor has one value for a second, rounded to hundredths. The same value again is `ok`. A different one is a `conflict`, and the first is kept.

### Asking
Connect to `--port` from the same machine, as demo/ask.py does. It needs no sign-in. A command is one line, and its reply ends with an empty line. A date is `2027-01-31`, `today` or `yesterday`, in Dutch time.

    status              each sensor's latest reading
    report [FROM [TO]]  efficiency and restarts: ever, on one day, or from one day to another
    days [FROM [TO]]    the same, with a line for each day
    demand [FROM TO]    how much heat the house needs, against the outdoor temperature
    note DATE TEXT      write down what you changed in the settings that day
    forget DATE         remove that day's note
    notes               list the notes
    compare             before and after each noted change, in similar weather
    compare DATE DATE   two days that you pick, in similar weather
    threshold WATTS     set the electricity use from which the compressor counts as running
    correct SENSOR FROM TO add DEGREES | times FACTOR | drop
                        mend a sensor's readings, or count them as never sent
    corrections         list the corrections
    uncorrect NUMBER    remove a correction
    calibrate FROM TO   how far the pipes disagree while the water circulates in standby

### Correcting a sensor
This example needs your own readings and dates, since the demo's water never circulates at rest. To find a thermometer's offset, let the water circulate with the compressor off for half an hour, and ask how far the pipes disagreed:

    demo/ask.py 7301 calibrate 2026-01-15T01:00 2026-01-15T01:30

If it says `return_pipe minus supply_pipe: 0.50 °C`, add the opposite, from the day that the thermometer was installed:

    demo/ask.py 7301 correct return_pipe 2026-01-01 onward add -0.5

Every figure then goes by the corrected readings, including those that arrive later. What was sent is kept, so `uncorrect` undoes a correction exactly.
- FROM and TO are each a date or a minute, and a correction's TO may be `onward`. A TO date is included whole, and a TO minute is left out.
- `add` is for the thermometers, from -20 to 20, with two decimals at most.
- `times` is for `flow` and `electricity`, from 0.001 to 1000, with three decimals at most. The product is rounded to hundredths, and an exact half goes up.
- `drop` makes a reading count as never sent, and so does a corrected value outside its sensor's range.
- A `drop` may overlap anything, and wins. Other corrections of one sensor can't share a second, so to change one, `uncorrect` it first.
- `calibrate` takes 48 hours at most. It counts a past second if that and the 600 before it are all standby with a flow above 0.

## What the figures mean
Heat is flow × (supply − return) × 4.14 kJ for each litre and degree. The COP "for the rooms" covers everything but hot water, so the rooms bear all defrosting and standby. Each second gets the first of these modes that fits:

1. It's **unknown** if any sensor but `outdoor` has no reading that stands, or the meter's is a 0 W that isn't believed.
2. It's **standby** if the heat pump draws less than the threshold. That's 200 W until you change it, and a change applies to the past too.
3. It's a **defrost** if water flows, and leaves at least 0.5 °C colder than it came.
4. It's **hot water** if the radiators' pipe is more than 3 °C from the supply. They're also compared as they stood at the older of their latest readings, if both had a value then, and the smaller difference counts.
5. Otherwise it's **room heating.**

A meter that's stuck at 0 W would make the heat look free. So a 0 W *isn't believed* if the water is known to carry at least 1,000 W in that second, in either direction, and the meter has no reading above 0 W from 1 to 180 seconds before it.

A restart is *needless* if the compressor rested for under 15 minutes between two spells of room heating.

`demand` and `compare` use only *heating days*. Those are finished days with at least an hour of room heating, at a COP of 0.5 or more, on which the mode and the outdoor temperature were each known 90% of the time. The outdoor temperature also has to move during the day, or its thermometer is taken to be stuck.

Milder weather alone raises the COP, so `compare` sets two heating days side by side only if their mean outdoor temperatures are at most 1 °C apart, and neither has a note. With no dates, it pairs the closest first, and ignores the rest. Warnings may follow, in this order:
- `Restarts may be missed` means that one side averages half an hour or more of unknown time a day, which can hide them.
- `Correction 1 covers only part of these days` means that an `add` or a `times` has some but not all of their seconds. That can look like a gain, or bend a fit, so `demand` says it too.

## Limits
Your installation has to meet these:
- **Sensors must keep reporting at rest.** Silence makes the pause unknown, which hides its needless restart. A meter's -0.4 W is refused, so have it send 0.
- **The threshold has to be above what the heat pump draws at rest,** or no pause is seen.
- **The radiators' pipe needs its thermometer.** Without it, every second is unknown. One that lags by a minute, or reads over 3 °C low, turns room heating into hot water and hides needless restarts.
- **The supply's and the return's thermometers are taken to agree.** An offset of 0.3 °C can move the COP by a tenth of its value, so [correct it](#correcting-a-sensor).
- **The water has to be plain,** since the heat formula doesn't allow for glycol.

These can mislead you:
- **A heater in the tank may count as room heating,** if it's on the same meter. That lowers the COP for the rooms, and counts as a start.
- **Cooling counts as defrosting,** and is subtracted from the heat.
- **The restart into a defrost of under 90 seconds can count as needless.**
- **A meter that's stuck at 0 W still adds some free heat,** in its first three minutes, and a little at each start, since a zero that's read at rest stands into the run.
- **Other stuck sensors aren't noticed.** That goes for a meter at another value, a flow meter, and an outdoor thermometer that sticks for part of a day, or jitters. You can `drop` those hours.

Check a log's units before you load it, since you can't send it again:
- **`times` can mend `flow` or `electricity` in a multiple of its unit,** such as kW (`times 1000`), L/s (`times 60`) or m³/h (`times 16.667`). A log in kW is saved only to the nearest 10 W, and a value outside the sensor's range isn't saved at all, as most in L/h aren't.
- **Convert °F or kelvin to °C before you send them,** since `add` moves a temperature by 20 degrees at most.
- **A dropped span can't be refilled.** The right value for the same second is a `conflict`, and one for any other second of the span is dropped too.

Reports are slower for a while after `threshold`, or after a long span is corrected, while the hours that it affects are summarized again. With a year or two of readings, that takes minutes.

## What's proved, and what's only tested
The proofs take the store's tables on trust, and say nothing about a call that panics.

### The figures
These are proved, from the saved readings and corrections to each day's totals:
- The readings that count are just the corrected ones, and each stands until the next, or for as long as the table says.
- Every second is counted once, in the mode that the list gives it or as unknown.
- Heat follows the formula, and what a defrost takes back is subtracted.
- Heat and electricity are added up over the same seconds, the measured ones, so a disbelieved 0 W adds neither.
- There are never more needless restarts than starts.
- The totals say that the outdoor temperature moved exactly when it had two different values.
- The totals depend only on the corrected readings and the threshold, whatever order those were saved in. Of two that conflict, though, only the first is saved.
- The summary that's saved for each hour, to make reports fast, is never out of date. That proof starts from an empty notebook, and nothing checks it at run time.

It's also proved that `calibrate` adds up just the seconds that its rule counts, and that the search for where a report begins finds the hour of the first reading that counts.

What makes a start, which starts are needless, which seconds make up a day, a period or a span, and that `calibrate` stops at the present are only tested. So is everything from the days' totals to the printed page, including the COPs, the fit, the verdict and the warnings.

### The comparisons
These are proved:
- A day is paired or fitted only if its totals say that the outdoor temperature moved.
- Compared days are at most 1 °C apart outdoors, each by its own mean.
- With no dates, each mean covers at least 90% of its day, and a pair lies on either side of the change, with no other note on or between its days.
- With dates, the table has the two days that you named, the earlier first, and neither has a note. Once they're looked up, two heating days are refused only for a note or the weather.

The other rules for heating days are only tested. So are looking up the days and their notes, that every heating day is used, that similar days do get paired and none twice, and that a day's column is the same beside any day.

### What's saved
These are proved:
- Once a datagram is recorded, every line that counts as `ok` is in the notebook with its value. A valid line is refused only if its sensor has another value for that second.
- No change alters or removes a saved reading, which is also checked on every save.
- Adding a note overwrites none, and forgetting one removes no other. Readings, summaries, the threshold and corrections leave the notes alone.
- A valid new correction is refused exactly when it overlaps another of its sensor, and neither is a `drop`.
- A refused or repeated correction changes nothing. A new one gets the next number, and making or removing one changes no other.

It's only tested that what's confirmed survives a crash, a power failure or a full disk, that a reading without a time is dated rightly while the disk stalls, and that an earlier release's summaries are made again. Reading datagrams and commands, and wording the replies, are only tested too.

### Running the checks
`stet prove` checks the proofs, and `stet test --scripts` runs the tests. Of those, test/season.py checks the built server against the made-up house's true figures, and test/stall.py holds up its disk, if strace is installed. [NOTES.md](NOTES.md) has the rules that must always hold, and the finer ones that this page leaves out.
