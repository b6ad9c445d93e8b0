# Reviews

## 2027-01-06, at 73413d1
One small bug, which changes no label. The first two questions for the owner matter more.

Unless it says otherwise, each case is at 10:00, for `Gym,38.55,-121.50`. Its message is a real,
public alert sent at 08:00, whose infos are Severe, Immediate and Observed, in a circle around the gym.

### What was tried
- 2,500 random feeds against a separate model of endings, codes and languages, each run again
  shuffled and with a file repeated. The labels, the warnings in each part and the exit codes agreed.
- 6,000 pieces of good and damaged XML against Expat, which agreed on every one. A message cut at
  each byte, UTF-16, byte-order marks and CR line ends, two messages in one file, a cancellation
  quoted inside a description, and 100,000 nested elements.
- Bad language tags, the edges of times and years, odd CSV, control characters, and Persian and Hindi
  text. Links, pipes, a folder, odd file names and a full disk. Nothing panicked.
- With 2,000 shelters: a 100 MB resource (0.5 s), 1,500 updates that each name all the earlier ones
  (0.8 s), and 11,000 circles in force (8 s). The slowest was 1,000 bilingual warnings in force with
  500 corners each: 13 s, or 21 s with `--language`.

### Bugs
1. **Two different infos can be listed as one (minor).**
   - Input: one message with two Flood infos that differ only in `onset` (11:00 and 15:00) and
     `description` ("River A" and "River B"). No `--language`.
   - Right answer: two alerts under the gym. NOTES.md says that every warning in force is listed
     (rule 1), and that "Each info that's shown is listed by itself".
   - The program: one alert, with no sign of the second, and exit code 0.

### For the owner to decide
These are gaps that README.md or NOTES.md names, or that follow from a ticket. Each was seen.
1. **Should `--language` hide an order to evacuate?** (Open question 2 of NOTES.md.) A message has
   "Chemical leak" (en, category CBRNE, response Evacuate), and "Flood" (en) with "Inundacion" (es),
   both Met and Shelter. With `--language es` the gym has only the flood, with "Response: Shelter".
   The leak is nowhere in the report, and the exit code is 0.
   - The ticket asks for this, but rule 1 forbids it. NOTES.md says that nothing that's read tells
     such an info from a translation, yet here its category and its response both do.
   - It breaks rule 11 too. Give both flood infos only the geocode SAME 006113. With a list of three
     columns the gym shows the leak. Add a SAME column with 006113, and the leak is gone.
2. **Should a mistyped cell of codes leave a shelter CLEAR?** A warning has only SAME 006113, which
   another shelter lists. The gym is CLEAR, with exit code 0, if its cell is `"006113, 006000"`,
   `006113;006000`, `006*`, `N/A`, or `6113`, as a spreadsheet would save it. An empty cell is safer.
3. **Should a counterpart have to say as much as the info that it hides?** With `--language es`, an
   English info until 20:00, with the instruction "Leave", is hidden by a Spanish one until 11:00 with
   no instruction. Under "Needs review", an English info for the unplaced areas North and South is
   hidden by a Spanish one for Norte alone.
4. **Should an inexact translation still show?** (Open question 1.) With `--language es`, the English
   info stays if its certainty differs, and is under "Needs review" if it has no area. That errs on
   the safe side, but the ticket says to leave both out.
5. **Should an alert show its `description` and `onset`?** Neither is printed, and README.md doesn't
   list them as left out. Two messages with the same name, whose descriptions are "Stay" and "Leave",
   pass for copies, without the usual note that they differ.
6. **Are these still wanted?** Each leaves the gym CLEAR, with exit code 0. NOTES.md has them as
   rules, and you've settled some already.
   - A box from 30°N to 50°N and from 140°W to 140°E, which is read as crossing the Pacific.
   - An alert that expires just as it starts, or such an update, which also ends the gym's alert.
   - An update for 10:00 that's cancelled at 09:00. It still settles the gym's alert at 10:00.
   - An alert that's effective at 09:00, but is stamped 10:00:01 by a fast clock.
   - A private cancellation of a public alert, by its own sender.
   - An empty polygon, or an area over the gym inside a `<resource>`, beside a circle that's elsewhere.
