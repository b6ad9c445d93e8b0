# Notes

## Open questions
1. **Should a counterpart need a description, or an onset that's no later?** Both are now printed,
   but "says as much" names neither. So with `--language`, an info in my language that lacks them
   still hides one that has them.
2. **Should an empty `<onset>` be valid?** The ticket leaves out an onset that's "missing or blank".
   CAP's schema doesn't allow an empty time, so that file is still rejected, as it is for an empty
   `<expires>`.

## Rules that must always hold
1. Every real warning that's in force over my shelter is listed as an alert, and no other. This
   gives way only where `--language` leaves one out under rule 15.
2. The same messages give me the same answer in any order.
3. An alert that was updated or cancelled never comes back to life.
4. A test, an exercise or an invalid message never shows as a real warning, and never ends one.
5. My shelter is never called clear while a warning can't be placed on the map, or a file was
   rejected.
6. A bad file is reported with the place of its fault, and doesn't stop the others from being read.
7. My shelter is never CLEAR while a warning over it has been ended only by other senders, or by
   updates that haven't fully taken effect.
8. An ended warning never makes a shelter ALERT, and no later time or further file unsettles a
   settled ending.
9. Tests, exercises and invalid messages never settle an ending or put one in doubt.
10. My shelter is never CLEAR while a warning that's in force, or may still apply, has a geocode that
    names it, that's unknown, or whose scheme I left empty for it.
11. Adding code columns or `--elsewhere` never takes an alert away from a shelter. This too gives
    way only where `--language` leaves one out under rule 15.
12. The order of the files, rows, columns and values changes no label.
13. A warning that's given both in my language and in another is shown only in mine, unless rule 1,
    5, 7, 10 or 15 needs the other.
14. The same messages give me the same report in any order, whichever language I choose.
15. A warning is left out for its language only where a counterpart that says as much takes its place.
16. No `*` in `--elsewhere` makes a geocode known unless its value is a code.
17. Wherever the report shows a warning that isn't public, it's marked.

## Other rules
Time and references
- An info is in force from `effective`, or else `sent`, up to but not including `expires`. With no
  expiry it lasts until its message is ended. `onset` doesn't delay it.
- A message that was sent after the chosen time neither warns nor ends anything, even if it says
  that it took effect earlier.
- Any sender's update or cancellation ends the messages that it names, as soon as it's sent, and no
  others. So cancelling an alert leaves its update in force, until that's named too, or expires.
- An info is still to take effect while its `effective` is after the chosen time, wherever its areas
  are, and even if it ends just as it starts. An update with no info has none still to take effect.
- An update that's cancelled before it takes effect still settles its sender's messages that it
  names, at the time when it would have. Until then they may still apply.
- A real alert or update with no info needs review until its ending is settled.
- A reference matches a sent time by its instant, whatever UTC offset each is written with.
- An update or a cancellation that names nothing, or a message that isn't there, is still valid.
- Scope doesn't limit a cancellation or an update: a sender's own private or restricted one ends a
  public alert, and settles that ending as a public one would.
- Acknowledgements and errors change nothing, and a cancellation's infos aren't warnings.
- Copies of a message are shown once. Different messages with the same name all count. The note that
  they differ isn't given for a category, or for an element that's never read, such as `web`.
- Warnings that end each other in a loop need review, for as long as they'd have been in force.
- Each info that's shown is listed by itself, unless two would print identically.
- Restricted and private infos are listed like any other. A line that only names their message, as
  under "Valid messages", shows no warning, and has no mark.

Areas
- A shelter on a shape's edge is inside it. Coordinates are read to nine decimal places.
- A polygon's edges are straight lines of latitude against longitude, so a long one can miss a place
  that a great circle would cover. One that reaches a pole covers it, whatever longitude the pole is
  written with.
- An edge that jumps more than 180° of longitude crosses the 180th meridian, and one of exactly 180°
  doesn't. A polygon that crosses it can't be placed if any edge then spans 90° or more.
- A circle is measured on the WGS 84 ellipsoid, erring outward: by up to 3 cm at a radius of 100 km,
  25 m at 1,000 km, and about 5% for one that nearly covers the earth.
- These can't be placed: an alert with no info or no area, an area with an unknown geocode or with
  neither shapes nor geocodes, a circle of radius 0, and a polygon that touches or crosses itself or
  encloses nothing. A shelter that such an area does cover still gets the alert.
- A shape that can't be placed is still a shape, so its area covers no shelter by geocode.
- A polygon may repeat a corner straight away, or have corners along a straight side.
- Altitude and ceiling are validated, but never exclude a shelter.

Codes
- Any white space separates a cell's values, including tabs, line breaks and no-break spaces.
- Spaces inside a scheme, a geocode's value or an `--elsewhere` value count, exactly as written. So an
  `--elsewhere` row gives one value, and no cell can list a value that has a space in it.
- A value of only zeros can have lost some too, so a column can't have both 0 and 00. An empty cell
  is never such a value. Only the first mistyped value is reported, once every row has been read.
- A scheme can't have the name of another column, even one of the first three, whatever its capitals.
- A list with code columns has its header once. A list of three columns may repeat it on any row.
- `--elsewhere` may be given once, and its file may be empty or repeat a row.
- A geocode's value is never split. One that isn't a code is valid, and is only known if an
  `--elsewhere` row with no final `*` gives it exactly. One that's blank is never known.

Languages
- An info in another language is left out only where a *counterpart* is shown in its place: an info
  of the same message that's in my language, is in effect, has the same severity, urgency and
  certainty, and says as much. Their words and areas may differ.
- One counterpart has to say it all: two that each have some of an info's categories don't add up.
  A blank instruction counts as none, and the response type None counts like any other.
- An alert is left out if a counterpart covers that shelter. A "May apply" or "May still apply" line
  is left out if a counterpart covers that shelter, may apply to it, or can't be placed. An entry
  under "Needs review" is left out if a counterpart can't be placed either.
- Different messages with the same name aren't translations of each other.
- The exit code goes by what's shown, so a "May apply" line that's left out doesn't make it 1.
- Spaces around the TAG of `--language` are ignored, as they are in a message.

Validation
- Element order, spelling and capitals follow CAP's schema. `Z` isn't a valid UTC offset in a
  message, though `--at` takes it. "Very Likely" is read as "Likely".
- An empty polygon, circle, language or list of references counts as left out. So an empty polygon
  beside a circle isn't flagged.
- A `<resource>` is skipped whole, so an `<area>` inside one is ignored, and needs no review.
- These make a message invalid too: a malformed or unclosed shape, a reference to itself or to a
  later message, a Restricted scope with no restriction, a Private one with no addresses, a ceiling
  with no altitude, and a warning whose `expires` is before its `effective`, or else its `sent`.
- So an update that expires before it starts ends nothing: its alert stays listed, and the file
  needs review. A warning that ends just as it starts is valid, and is never shown.
- There's no limit on size. If a file or the report uses up the memory, no shelter gets an answer.
- Any rejected file calls for review, even one that looks like a test or is long out of date.
- XML that breaks the rules of namespaces counts as broken, even over a prefix that nothing uses.
- Broken XML, or XML nested over 256 deep, gets one fault. Otherwise all the faults are listed.
- One bad row, or no rows, makes the shelter list an error. Its header is optional.

The report
- Control characters and direction marks are shown as �, even in Hebrew or Arabic text, as is a line
  break in a shelter's name.
- Shelters' names are compared without their CSV quotes and surrounding spaces, and capitals count.
  Names that only look alike get no coordinates.
  A row that's repeated whole is listed twice, each time with its coordinates.
