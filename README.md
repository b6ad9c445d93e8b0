# Shelter Alert Feed Reader

This command tells an emergency coordinator which public warnings apply to each shelter at a given
moment. You give it that time, a list of shelters and some files in the Common Alerting Protocol
(CAP) 1.2, an XML format for public warnings. It validates each file, points out its faults, and
prints each shelter's active alerts. The order in which the messages arrived makes no difference.

Before you rely on a CLEAR, read [the limits](#limits-that-can-leave-a-shelter-clear-or-hide-a-warning).
[NOTES.md](NOTES.md) has the finer rules.

## What's in a message
Each file holds one *message*. An *alert* gives a new warning, an *update* replaces the earlier
messages that it names, and a *cancellation* ends them. A message is *real* if it's valid and its
status is Actual. Tests, exercises and invalid messages never warn, and never end anything.

An alert or an update says what's happening in *infos*, and each of those is one *warning*. An info
has an event, such as a flood, with its severity, its times, its language and its *areas*. An area
is given by *shapes*, which are polygons and circles, or by *geocodes*, which are codes for counties
or zones. A warning *can't be placed* if the program can't tell where one of its areas is.

## Running it
The shelter list is a CSV file of `name,latitude,longitude`, in decimal degrees, and the time needs a
UTC offset. These commands build the program, and run it on a flood alert and its update:

    stet build
    tmp/main --at 2027-01-06T10:00:00-08:00 --shelters example/shelters.csv \
      example/flood.xml example/flood-update.xml

It prints this report:

    Shelters at 2027-01-06T10:00:00-08:00: 1 ALERT, 0 REVIEW, 2 CLEAR

    ALERT   Riverside Gym
      [Severe] Flood Warning, until 2027-01-06T18:00:00-08:00
        The north levee is overtopped
        Area: The north bank
        Urgency: Immediate. Certainty: Observed.
        Message: flood-2 from county@example.org, sent 2027-01-06T08:00:00-08:00

    CLEAR   Hilltop Church
      No active alerts.

    CLEAR   Fairground
      No active alerts.

    Valid messages
      example/flood-update.xml: Update flood-2 from county@example.org, sent 2027-01-06T08:00:00-08:00
        In force.
      example/flood.xml: Alert flood-1 from county@example.org, sent 2027-01-06T06:00:00-08:00
        Replaced by flood-2 from county@example.org, sent 2027-01-06T08:00:00-08:00.

## Reading the report
Each shelter has one of three labels.

| Label | Meaning |
|-|-|
| ALERT | A warning that's in force covers the shelter. The worst is listed first. |
| REVIEW | No warning is known to cover it, but one may. The lines under it say why. |
| CLEAR | Every file was valid, and every warning that's in force or may still apply is somewhere else. |

Some things may affect any shelter, so they leave none CLEAR. They're listed after the shelters,
under "Needs review": a warning that can't be placed, an alert with no info, messages that end each
other in a loop, and a file that was rejected. To see that section, run the example at 12:00 with
`example/*.xml`. After it come the faults, each with its file, line and column, and then what became
of each valid message.

A warning's `Onset:` and `Description:` follow its `Urgency:` line, if it has them. An onset doesn't
delay an alert. Wherever a warning that isn't public is shown, it's marked `Not for the public:
Restricted` or `Not for the public: Private`. If several shelters have exactly the same name, each
heading ends with that row's coordinates, as in `ALERT   Gym (38.60, -121.5)`.

| Exit code | Meaning |
|-|-|
| 0 | The answer is complete, with or without alerts. |
| 1 | The report has a "Needs review" section, or a "May apply" or "May still apply" line. |
| 2 | An option, the shelter list or the `--elsewhere` file is bad, so there's no report. |
| 3 | The report couldn't be written. |
| 102 | Memory ran out. |
| 141 | The output's pipe was closed. |

## Updates and cancellations
A real update or cancellation, from any sender, ends the messages that it names as soon as it's sent.
They never make a shelter ALERT again. But an ending is only *settled* by a message from exactly the
same sender: a cancellation, or an update with no info still to take effect. Until then, each warning
that would otherwise be in force *may still apply*, and has this line under each shelter that it
might reach:

    May still apply: EVENT (IDENTIFIER from SENDER, sent TIME), as REASON.

REASON is "its update hasn't fully taken effect" if its own sender ended it, and otherwise "only
another sender ended it". Those shelters are REVIEW, unless they're ALERT. If the warning can't be
placed, the line is under "Needs review" too, and no shelter is CLEAR.

An update whose response is AllClear is listed as an alert like any other. Its shelters are ALERT
until it expires or is ended.

## County and zone codes
To place geocodes, tell the program which codes each shelter has. A header in the list's first row
may name further columns, each for a *scheme* of codes, which CAP calls a valueName. A cell holds
that shelter's values, separated by spaces, or is empty:

    name,latitude,longitude,SAME,UGC
    Riverside Gym,38.55,-121.50,006113 006000,CAC113 CAZ017
    Hilltop Church,38.75,-121.10,006061 006000,CAC061 CAZ067
    Fairground,38.20,-121.90,,CAC095 CAZ018

A *code* begins with an ASCII letter or digit, and holds only those and `-`, `_`, `.` and `:`. The
list is refused if a value isn't a code, such as `006113;006000` or `N/A`, or is another value of its
column with leading zeros dropped, such as 6113 where any row has 006113. The error gives the file,
the row's first line, the column and the value.

`--elsewhere` takes a file of `scheme,value` rows, with no header, for codes that only reach shelters
that list them. There alone, a final `*` stands for any ending, or none, as in `SAME,032*`, but
only in a geocode whose whole value is a code, and so not in `032001 006113`. Schemes are compared
ignoring ASCII capitals, and values exactly, so 6113 isn't 006113.

    tmp/main --at 2027-01-06T12:00:00-08:00 --shelters example/shelters-with-codes.csv \
      --elsewhere example/elsewhere.csv example/wind.xml

The shelters are then:

    ALERT   Riverside Gym
      [Moderate] High Wind, until 2027-01-06T18:00:00-08:00
        Gusts of 90 km/h
        Area: Yolo County (by geocode)
        Urgency: Immediate. Certainty: Observed.
        Message: wind-1 from county@example.org, sent 2027-01-06T11:00:00-08:00

    CLEAR   Hilltop Church
      No active alerts.

    REVIEW  Fairground
      May apply: High Wind (wind-1 from county@example.org, sent 2027-01-06T11:00:00-08:00), as this shelter has no SAME code.

- An area with no shape covers each shelter that one of its geocodes names. An area with shapes
  covers only what they cover.
- A warning that doesn't cover a shelter *may apply* to it, if one of its geocodes names the shelter,
  or is in a scheme whose cell is empty. That shelter gets a "May apply" line, and is REVIEW unless
  it's ALERT.
- A geocode is *known* if any shelter lists it, or `--elsewhere` gives it, but never if its value is
  blank. An area with an unknown one can't be placed, so no shelter is CLEAR. With a list of three
  columns, every geocode is unknown.

## Choosing a language
A message can give its warning in several languages, as several infos. `--language TAG` shows those
in your language, and leaves out their translations:

    tmp/main --at 2027-01-06T20:00:00-08:00 --shelters example/shelters.csv \
      --language es example/frost.xml

The gym then has one alert, and not two:

    ALERT   Riverside Gym
      [Moderate] Aviso de helada, until 2027-01-07T08:00:00-08:00
        Area: La ribera norte
        Urgency: Expected. Certainty: Likely.
        Language: es-US
        Message: frost-1 from county@example.org, sent 2027-01-06T19:00:00-08:00

- An info is in your language if its `language` is TAG, or begins with TAG and a hyphen, ignoring
  ASCII capitals. So `es` picks `es-US`, but `en-CA` doesn't pick `en`. An info with no language
  counts as `en-US`.
- The choice applies to alerts, "May apply" and "May still apply" lines, and "Needs review". A
  message with nothing in your language is shown whole, and separate messages are never translations.
- **The language never changes a shelter's label.** An info is only left out where a *counterpart*
  takes its place: one of the same message, in your language, that's in effect, has the same
  severity, urgency and certainty, and says as much. So you still see another language where it alone
  covers a shelter, is in effect or can't be placed, or where it's rated differently or says more.
- A counterpart *says as much* if it has all the info's categories and response types, has an
  instruction if the info has one, and expires no earlier. No expiry is the latest.

## Limits that can leave a shelter CLEAR or hide a warning
In your lists:
- **A mistyped code is trusted,** unless it's one of the two kinds that are refused. So 006131 for
  006113, or 6113 where every row has lost its zeros, can leave its shelter CLEAR.
- **A filled cell is trusted to hold every known code that reaches its shelter,** including statewide
  ones. If the church's cell left out 006000, which is all of California, a warning with just that
  code would leave it CLEAR. In the same way, a UGC cell needs both the county and the zone.
- **Ditto marks (`"`) as the names of two rows pair up as one quoted name.** The list is then a
  shelter short, or more if there are rows between them, and there's no error.

With `--language`:
- **Two hazards can be taken for translations,** since their words aren't compared. If a message
  gives one hazard in your language, and that's a counterpart of a second hazard in another language,
  the second is left out. A run without `--language` shows them all.
- **A counterpart needn't have the onset or the description** of the info that it hides.

In the messages:
- **A polygon's edge goes the short way around the globe.** So a band from 179°W to 179°E is 2° wide,
  and not 358°, and shelters outside those 2° are CLEAR.
- **An edge is a straight line of latitude against longitude,** so a long one can miss a place that a
  great circle would cover.
- **An empty polygon or circle counts as left out,** so it isn't flagged if its area has another shape.
- **An area inside a `<resource>` is ignored,** and needs no review.
- **A message that was sent after the chosen time neither warns nor ends anything,** even if it says
  that it took effect earlier.
- **A warning that ends just as it starts is valid, and is never shown.**
- **An update that's cancelled before it takes effect still settles** its sender's messages that it
  names, at the time when it would have taken effect.
- **Digital signatures aren't verified,** so a forged cancellation is believed. Only give the program
  files from sources that you trust.

## What's left out
- Digital signatures are skipped.
- Embedded resources are skipped, and aren't validated, decoded or fetched.
- National profiles, such as IPAWS and CAP-CP, aren't checked, and geocodes are only looked up in
  your own lists.
- CAP 1.0 and 1.1, Atom or EDXL wrappers, and XML with a DOCTYPE are rejected. So are encodings
  other than UTF-8, UTF-16, ISO-8859-1 and US-ASCII.

## What's proved
`stet prove` shows that these rules hold for any files and any time. They're about what the program
decides. Reading the files, most of the geometry and printing the report are only tested, as the next
section says.
- **Warnings.** A warning is in force exactly when it has taken effect and hasn't expired, and its
  message is real, has been sent, and hasn't been ended by a real update or cancellation. No later
  time and no further file brings an ended message back.
- **Endings.** A warning may still apply exactly when it would be in force, but for an ending that
  isn't settled. No later time and no further file unsettles an ending.
- **Labels.** A shelter is ALERT exactly when a warning in force covers it, by a shape or by
  geocode. Otherwise it's REVIEW if a warning may apply or may still apply to it, or if something
  needs review everywhere. Otherwise it's CLEAR. Just these need review everywhere:
  - a rejected file
  - a warning that's in force or may still apply, and can't be placed
  - a real alert or update with no info, from when it's sent until its ending is settled
  - a message that's lost in a loop, and has no info or would otherwise have a warning in force
- **Loops.** A message counts as lost in a loop exactly when it's in a group that have all ended, and
  only by each other. That never happens if every reference is to an earlier second.
- **Codes.** A geocode is known exactly when it has a value, and a shelter lists it or `--elsewhere`
  gives it. No `*` gives a value that isn't a code, though telling what's a code is only tested.
  A shelter is never CLEAR while a warning that's in force or may still apply has a geocode
  that names it, is unknown, or is in a scheme that's empty for it. The order of the rows, columns
  and values changes no label. Adding codes to either list, so long as it's still accepted, leaves
  an ALERT shelter ALERT, and without `--language` it takes no alert away. With `--language`, a new
  code can make a counterpart cover the shelter, which then hides an alert that was shown.
- **Languages.** A warning is left out of a part of the report exactly where a counterpart that
  says as much takes its place. That the counterpart warns of the same hazard is neither proved nor
  checked, as the limits say. For each warning in force over it, a shelter keeps an alert that says
  as much, with the same severity and message name, and it gains none. A REVIEW shelter keeps a
  warning that may apply or may still apply, unless something needs review everywhere.
- **Order and drills.** Reordering, renaming or repeating files doesn't change a label, which
  warnings are in force, may still apply or are left out, or which messages need review. Nor does
  adding valid tests, exercises, drafts or system messages. A rejected file never adds a warning or
  takes one away.
- **The command.** Each file that's named is either validated or marked unreadable. The labels come
  from those files, at the time that was read from `--at`, and every shelter gets a heading. Once the
  report is printed, the exit code is 1 exactly when something needs review everywhere, or a warning
  that `--language` doesn't leave out may apply, or may still apply, to a listed shelter.
- **Polygons.** A polygon that counts as placed joins the given points in order, and never touches or
  crosses itself. One that's flagged for that really does. A place on an edge is covered, unless
  the polygon could go either way around the globe.
- **Backward times.** No info that's read from a valid alert or update ends before it starts.
- **Bad files.** Given enough memory, validating a file always ends, and no index or sum in it goes
  out of range. The exceptions are under "What's checked at run time".

## What's only tested
`stet test --scripts` runs these tests.
- **Reading.** The proofs take the validator's answer as given. That XML, CAP, CSV and times are
  read correctly and in full, that a good file is accepted and a bad one isn't, and that a fault has
  the right place are tested, including on damaged files. So are splitting a cell into values,
  telling what's a code, refusing a list with a mistyped one, ignoring surrounding spaces and a
  scheme's capitals, reading a final `*`, and reading and matching language tags.
- **Geometry.** The proofs about labels take it as given whether one shape covers a place. A polygon's
  inside is compared with a model on small grids, as is which ones are flagged. Which way one goes
  around the globe is only tested, and so is flagging one that could go either way or encloses
  nothing. Circles are compared with a walk over the ellipsoid, up to 1,000 km, and with known
  distances.
- **The printed report.** That a heading has the right word (ALERT, REVIEW or CLEAR), name and
  coordinates is only tested. So are the totals, the lines under each heading, which entries are
  listed as one, the mark on a warning that isn't public, the sections after the shelters and the
  writing of the bytes. The whole command is compared with a model on generated
  feeds of five messages from two senders, with up to three infos of three areas each, with loops,
  with up to two code columns, and in four languages. It must print the same bytes when the files are
  shuffled, and the same labels, faults and valid messages when the lists are reversed and no
  language is chosen.
- **Size.** No limit on time or memory is proved. A script runs 11,000 messages for 2,000 shelters,
  which took 2 to 3 seconds and about 100 MB when measured by hand. A test checks that reading and
  assessing a message doesn't copy a long name or text for each of its many parts. But each file,
  and each section of the report, is held in memory whole. A jagged polygon takes time by the square
  of its corners: about 5 seconds for 80,000. Code columns take time by shelters times geocodes: for
  2,000 shelters, about 1 second with 16,000 geocodes in force, and 20 with 200,000. With
  `--language`, one message's infos take time by the square of their different mixes of categories
  and response types: 12 to 26 seconds for 100,000 mixes.

## What's checked at run time
If one of these checks fails, the program stops with exit code 101.
- The validator checks that a required value is only missing if it recorded a fault, and that a line
  or column number fits in 64 bits. Its stack use is only tested, with XML nested to the limit.
- Outside the validator, any arithmetic, index or lookup that isn't proved safe is checked.

The runtime also lets the program read only the files that it's given.
