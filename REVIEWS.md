# Reviews

## 2027-01-06, at 73413d1
One small bug, which changes no label. The first two questions for the owner matter more.

Unless it says otherwise, each case is at 10:00, for `Gym,38.55,-121.50`. Its message is a real,
public alert sent at 08:00, whose infos are Severe, Immediate and Observed, in a circle around the gym.

### What was tried
- 2,500 random feeds against a separate model of endings, codes and languages, each run again
  shuffled and with a file repeated. The labels, the warnings in each part and the exit codes agreed.
- 6,000 pieces of good and damaged XML against Expat, which agreed on every one. A message cut at
  each byte, UTF-16, byte-order marks and CR line ends, two messages in one file, a cancellation
  quoted inside a description, and 100,000 nested elements.
- Bad language tags, the edges of times and years, odd CSV, control characters, and Persian and Hindi
  text. Links, pipes, a folder, odd file names and a full disk. Nothing panicked.
- With 2,000 shelters: a 100 MB resource (0.5 s), 1,500 updates that each name all the earlier ones
  (0.8 s), and 11,000 circles in force (8 s). The slowest was 1,000 bilingual warnings in force with
  500 corners each: 13 s, or 21 s with `--language`.

### Bugs
1. **Two different infos can be listed as one (minor).**
   - Input: one message with two Flood infos that differ only in `onset` (11:00 and 15:00) and
     `description` ("River A" and "River B"). No `--language`.
   - Right answer: two alerts under the gym. NOTES.md says that every warning in force is listed
     (rule 1), and that "Each info that's shown is listed by itself".
   - The program: one alert, with no sign of the second, and exit code 0.

### For the owner to decide
These are gaps that README.md or NOTES.md names, or that follow from a ticket. Each was seen.
1. **Should `--language` hide an order to evacuate?** (Open question 2 of NOTES.md.) A message has
   "Chemical leak" (en, category CBRNE, response Evacuate), and "Flood" (en) with "Inundacion" (es),
   both Met and Shelter. With `--language es` the gym has only the flood, with "Response: Shelter".
   The leak is nowhere in the report, and the exit code is 0.
   - The ticket asks for this, but rule 1 forbids it. NOTES.md says that nothing that's read tells
     such an info from a translation, yet here its category and its response both do.
   - It breaks rule 11 too. Give both flood infos only the geocode SAME 006113. With a list of three
     columns the gym shows the leak. Add a SAME column with 006113, and the leak is gone.
2. **Should a mistyped cell of codes leave a shelter CLEAR?** A warning has only SAME 006113, which
   another shelter lists. The gym is CLEAR, with exit code 0, if its cell is `"006113, 006000"`,
   `006113;006000`, `006*`, `N/A`, or `6113`, as a spreadsheet would save it. An empty cell is safer.
3. **Should a counterpart have to say as much as the info that it hides?** With `--language es`, an
   English info until 20:00, with the instruction "Leave", is hidden by a Spanish one until 11:00 with
   no instruction. Under "Needs review", an English info for the unplaced areas North and South is
   hidden by a Spanish one for Norte alone.
4. **Should an inexact translation still show?** (Open question 1.) With `--language es`, the English
   info stays if its certainty differs, and is under "Needs review" if it has no area. That errs on
   the safe side, but the ticket says to leave both out.
5. **Should an alert show its `description` and `onset`?** Neither is printed, and README.md doesn't
   list them as left out. Two messages with the same name, whose descriptions are "Stay" and "Leave",
   pass for copies, without the usual note that they differ.
6. **Are these still wanted?** Each leaves the gym CLEAR, with exit code 0. NOTES.md has them as
   rules, and you've settled some already.
   - A box from 30°N to 50°N and from 140°W to 140°E, which is read as crossing the Pacific.
   - An alert that expires just as it starts, or such an update, which also ends the gym's alert.
   - An update for 10:00 that's cancelled at 09:00. It still settles the gym's alert at 10:00.
   - An alert that's effective at 09:00, but is stamped 10:00:01 by a fast clock.
   - A private cancellation of a public alert, by its own sender.
   - An empty polygon, or an area over the gym inside a `<resource>`, beside a circle that's elsewhere.

## 2027-01-07, at 6ebe9db
A second look at the same code, in the places that the first review didn't try. Two small bugs, and
neither makes a shelter wrongly CLEAR. The cases have the same time, gym and message as above.

### What was tried
- 600 circles of 1 m to 19,000 km, many at a pole or on the 180th meridian, against Vincenty's
  formula. Every place on a rim was covered. Up to 1,000 km, none beyond the stated margin was.
- 3,000 polygons, mostly near the poles or the 180th meridian. The 2,098 that were placed agreed with
  an exact model at over 50 places each. The rest were flagged, and left no shelter CLEAR.
- 10,000 messages with elements dropped, repeated or moved, against a separate model of CAP's order
  and counts, which agreed on every one. Then 20 kinds of bad value, alone and in every pair.
- The cases of all the earlier tickets, which still give the same bytes and exit codes.
- A reader and a writer that each stall for 75 s, a non-blocking pipe, closed standard streams, a
  message rewritten during 1,000 runs (ALERT or REVIEW, never CLEAR), and the report fed back in.
- Other shapes of large input: 80,000 files, 100,000 shelters, 20,000 messages with one name or in
  one loop, 50,000 infos or areas, and 200,000 corners, references, faults or `--elsewhere` rows.
  The slowest took 6 s (70,000 shelters and 500 polygons). Nothing panicked.

### Bugs
1. **Some of a file's faults aren't listed (minor).** The file is rejected all the same.
   - Input: an update with the identifier `flood 2`, whose references are
     `c,flood-1,2027-01-06T09:00:00-08:00`, an hour after it was sent. Or an alert with the polygon
     `38,-122 38,-121 39,-221 39,-122`, which has a bad longitude and isn't closed.
   - Right answer: two faults for each. NOTES.md says that unless the XML is broken, "all the faults
     are listed".
   - The program: only the space in the identifier, and only the longitude. The second fault shows
     once the first is mended. A bad sender hides the late reference too, and a shape never gets more
     than one fault, as with the circle `95,0 -1`.
2. **A huge circle errs outward by more than NOTES.md says (trivial).**
   - Input: the circle `90,0 18630`, and a shelter at `-90,0`, which is 20,004 km from its center.
   - Right answer: CLEAR. The shelter is 7.4% beyond the radius, and NOTES.md allows "about 5%".
   - The program: ALERT, which is the safe side.

### For the owner to decide
Each was seen, and none is among the questions above.
1. **Should a `*` in `--elsewhere` vouch for a value that holds several codes?** A warning's only
   geocode is SAME `032001 006113`, and the gym lists 006113. The gym is REVIEW, as no cell can list
   that value. But with README.md's `SAME,032*` it's CLEAR, with exit code 0, though its own code is
   in the warning. In the same way, `SAME,*` vouches for a value that's just a zero-width space.
2. **Should a cell of the shelter list be allowed to span lines?** In this list, with ditto marks for
   "the same code", the two quotes pair up as one cell. That's valid CSV. Under a warning for SAME
   006113 the hall is CLEAR, the school is nowhere in the report, and the exit code is 0.

       name,latitude,longitude,SAME
       Gym,38.55,-121.50,006113
       Hall,38.56,-121.50,"
       School,38.57,-121.50,"

3. **Should "May apply" and "May still apply" lines say that a message isn't public?** NOTES.md says
   that restricted and private infos are marked, but these lines have the tickets' exact words, and no
   mark. If another sender cancels a restricted alert, its event is printed under the gym, and nothing
   in the report says that it's restricted.
4. **Should an all-clear make a shelter ALERT?** An update with the response AllClear, the urgency
   Past and no expiry replaces a flood warning. The gym is ALERT, with "Response: AllClear", and still
   is a year later. That follows from the rules, but neither README.md nor NOTES.md mentions it.
