# Shelter Alert Feed Reader

A command that validates Common Alerting Protocol (CAP) 1.2 messages, and lists the active alerts
that cover each shelter at a given moment, whatever order the messages arrived in.

## Running it
`stet build` writes the program to tmp/main. Give it a time with a UTC offset, a CSV file of
`name,latitude,longitude` in decimal degrees, and one file for each message:

    tmp/main --at 2027-01-06T10:00:00-08:00 --shelters example/shelters.csv example/*.xml

The report begins:

    Shelters at 2027-01-06T10:00:00-08:00: 1 ALERT, 0 REVIEW, 2 CLEAR

    ALERT   Riverside Gym
      [Severe] Flood Warning, until 2027-01-06T18:00:00-08:00
        The north levee is overtopped
        Area: The north bank
        Urgency: Immediate. Certainty: Observed.
        Message: flood-2 from county@example.org, sent 2027-01-06T08:00:00-08:00

    CLEAR   Hilltop Church
      No active alerts.

| Label | Meaning |
|-|-|
| ALERT | An active alert covers the shelter. The worst is listed first. |
| REVIEW | None is known to, but an alert can't be placed on the map, or a file was rejected. Try the example at 12:00. |
| CLEAR | Every file was valid, and every active alert is somewhere else. |

After the shelters come what needs review, each fault with its file, line and column, and what
became of each valid message. [NOTES.md](NOTES.md) has the finer rules and the open questions.

The exit code is 0 for a complete answer, with or without alerts, and 1 if anything needs review.
It's 2 for a bad option or shelter list, and 3 if the report couldn't be written.

## What's left out
- **Digital signatures** are skipped, and not verified. Only give it files from sources you trust.
- **Embedded resources** are skipped, and not validated, decoded or fetched.
- **National profiles,** such as IPAWS and CAP-CP, aren't checked, and geocodes aren't looked up.
- CAP 1.0 and 1.1, Atom or EDXL wrappers, and XML with a DOCTYPE are rejected. So are encodings
  other than UTF-8, UTF-16, ISO-8859-1 and US-ASCII.

## What's proved
These hold for any set of messages, once they've been read:
- The warnings in force are exactly the info blocks that are in effect, from real alerts and updates
  that have been sent and that no real update or cancellation has ended.
- Reordering or repeating messages doesn't change which ones stand. Nor does adding tests,
  exercises, drafts or system messages.
- Once a message has ended, no later time and no further message brings it back.
- Only the files that passed validation count as messages, and any other file calls for review.
- A shelter's verdict is ALERT exactly when a shape of a warning in force covers it.
- Its verdict is CLEAR only if no file was rejected, and every warning in force has areas that are
  all placed on the map and all miss it.

## What's only tested
- Reading XML and CSV, and validating CAP, including on damaged files.
- Whether one polygon or circle covers a point, and whether a polygon can be trusted. The proofs
  take those answers as given.
- Spotting updates that end each other, and that REVIEW isn't given without cause.
- The printed report. The whole command is compared with a simple model on generated feeds, and must
  print the same bytes when the files are shuffled.
- Size: 11,000 messages for 2,000 shelters take under 2 seconds and about 100 MB.

Arithmetic and indexes that aren't proved safe are checked at run time. The program can only read
the files that it's given.
