# Notes

## Rules that must always hold
1. Every real warning that's in force over my shelter is listed as an alert, and no other. Adding
   code columns or `--elsewhere` never takes one away. Both give way only where `--language` leaves a
   warning out under rule 7.
2. The same messages give me the same report in any order, whichever language I choose. The order of
   the lists' rows, columns and values changes no label.
3. A warning that was updated or cancelled never comes back to life, and never makes a shelter ALERT.
   No later time or further file unsettles a settled ending.
4. A test, an exercise or an invalid message never shows as a real warning, never ends one, and never
   settles or unsettles an ending.
5. My shelter is never CLEAR while:
   - a file was rejected, or a warning can't be placed on the map
   - a warning over it has been ended only by other senders, or by updates that haven't fully taken
     effect
   - a warning that's in force, or may still apply, has a geocode that names it, that's unknown, or
     whose scheme I left empty for it
6. A bad file is reported with the place of its fault, and doesn't stop the others from being read.
7. A warning is left out for its language only where a counterpart that says as much takes its place.
   There it's shown only in my language, unless rule 5 needs the other.
8. No `*` in `--elsewhere` makes a geocode known unless its value is a code.
9. Wherever the report shows a warning that isn't public, it's marked.

## Other rules
Time and references
- An info is in force from `effective`, or else `sent`, up to but not including `expires`. With no
  expiry it lasts until its message is ended.
- An update or a cancellation ends only the messages that it names. So cancelling an alert leaves its
  update in force, until that's named too, or expires.
- An info is still to take effect while its `effective` is after the chosen time, wherever its areas
  are, and even if it ends just as it starts. An update with no info has none still to take effect.
- A reference matches a sent time by its instant, whatever UTC offset each is written with.
- An update or a cancellation that names nothing, or a message that isn't there, is still valid.
- Scope doesn't limit a cancellation or an update: a sender's own private or restricted one ends a
  public alert, and settles that ending as a public one would.
- Acknowledgements and errors change nothing, and a cancellation's infos aren't warnings.

Areas
- A shelter on a shape's edge is inside it. Coordinates are read to nine decimal places.
- A polygon that reaches a pole covers it, whatever longitude the pole is written with.
- An edge that jumps more than 180° of longitude crosses the 180th meridian, and one of exactly 180°
  doesn't. A polygon that crosses it can't be placed if any edge then spans 90° or more.
- A circle is measured on the WGS 84 ellipsoid, erring outward: by up to 3 cm at a radius of 100 km,
  25 m at 1,000 km, and much more for one that nearly covers the earth. `90,0 18630` covers the south
  pole, which is 7.4% beyond its radius.
- These can't be placed: an info with no area, an area with neither shapes nor geocodes, a circle of
  radius 0, and a polygon that touches or crosses itself or encloses nothing.
- A shelter that an unplaced area does cover still gets the alert. A shape that can't be placed is
  still a shape, so its area covers no shelter by geocode.
- A polygon may repeat a corner straight away, or have corners along a straight side.
- Altitude and ceiling are validated, but never exclude a shelter.

Lists and codes
- One bad row, or no rows, makes the shelter list an error.
- A list of three columns needs no header, and may have it on any row. One with code columns has its
  header once.
- A scheme can't have the name of another column, even one of the first three, whatever its capitals.
- Any white space separates a cell's values, including tabs, line breaks and no-break spaces.
- Spaces inside a scheme, a geocode's value or an `--elsewhere` value count, exactly as written. So an
  `--elsewhere` row gives one value, and no cell can list a value that has a space in it.
- A value of only zeros can have lost some too, so a column can't have both 0 and 00. An empty cell
  is never such a value. Only the first mistyped value is reported, once every row has been read.
- `--elsewhere` may be given once, and its file may be empty or repeat a row.
- A geocode's value is never split. One that isn't a code is valid, and is only known if an
  `--elsewhere` row with no final `*` gives it exactly.

Languages
- A counterpart's words and areas may differ from the info's. An alert is left out if a counterpart
  covers that shelter. A "May apply" or "May still apply" line is left out if a counterpart covers
  that shelter, may apply to it, or can't be placed. An entry under "Needs review" is left out if a
  counterpart can't be placed either.
- One counterpart has to say it all: two that each have some of an info's categories don't add up.
  A blank instruction counts as none, and the response type None counts like any other.
- Different messages with the same name aren't translations of each other.
- Spaces around the TAG of `--language` are ignored, as they are in a message.

Validation
- Element order, spelling and capitals follow CAP's schema. `Z` isn't a valid UTC offset in a
  message, though `--at` takes it. "Very Likely" is read as "Likely".
- An empty language or list of references counts as left out.
- These make a message invalid too: an empty time, even an `<onset>`, a malformed or unclosed shape, a
  reference to itself or to a later message, a Restricted scope with no restriction, a Private one
  with no addresses, a ceiling with no altitude, and a warning whose `expires` is before its
  `effective`, or else its `sent`.
- There's no limit on size. If a file or the report uses up the memory, no shelter gets an answer.
- Any rejected file calls for review, even one that looks like a test or is long out of date.
- XML that breaks the rules of namespaces counts as broken, even over a prefix that nothing uses.
- Not all of a file's faults are listed. Broken XML, or XML nested over 256 deep, gets one. A shape
  gets only its first, and a bad identifier or sender hides a reference to a later message.

The report
- Each info that's shown is listed by itself, unless two would print identically. So copies of a
  message are shown once.
- Different messages with the same name all count. The note that they differ isn't given for a
  category, or for an element that's never read, such as `web`.
- A line that only names a restricted or private message, as under "Valid messages", shows no warning,
  and has no mark. On a "May apply" or "May still apply" line, the mark is the last sentence.
- Control characters and direction marks are shown as �, even in Hebrew or Arabic text, as is a line
  break in a shelter's name.
- Shelters' names are compared without their CSV quotes and surrounding spaces, and capitals count.
  Names that only look alike get no coordinates. A row that's repeated whole is listed twice, each
  time with its coordinates.
