# Notes

## Open questions
- **Which pipes have a thermometer?** The spec says only "pipe temperatures". Supply and return alone can't tell a tank that's heated to 50 °C from radiators at 50 °C, which is just this owner's case. So the program needs a third, on the pipe from the three-way valve to the radiators. Without it, every second is unknown.
- **What makes a restart needless?** Here: the compressor stops heating the rooms, and starts heating them again less than 15 minutes later.
- **How similar is "similar"?** Here: two whole days whose mean outdoor temperatures are at most 1 °C apart.
- **Who pays for defrosting and standby?** Here: room heating, even if the ice formed while the tank was heated.

## Rules that must always hold
1. My efficiency counts only the seconds in which both heat and electricity were measured.
2. Heat that's taken back for defrosting is subtracted from the heat that I was given.
3. Every second belongs to exactly one mode, or is unknown.
4. My settings are compared only across similar outdoor temperatures.
5. A reading that comes late, twice or out of order gives me the same figures as one that came once, on time.
6. A reading or a note that the server has confirmed is never lost.
