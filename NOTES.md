# Notes

## Open questions
1. **Should an area with both shapes and geocodes need review?** CAP says that an area is the union
   of them all, and also that the shapes should describe the same place as the geocodes. We take the
   safer reading and flag it. On a feed that always gives both, shelters are seldom called clear.
2. **May one sender update or cancel another's alert?** CAP doesn't forbid it, and without
   signatures a sender's name proves nothing, so it's allowed. The report names who did it.
3. **Does cancelling an alert also cancel its updates?** We end only the messages that are named, so
   an update stays in force until it's named too, or expires.
4. **Should a message that was sent after the chosen time count,** if it says that it took effect
   earlier? We show what had been issued by then, so it neither warns nor cancels.

## Rules that must always hold
1. Every real warning that's in force over my shelter is listed, and no other.
2. The same messages give me the same answer in any order.
3. An alert that was updated or cancelled never comes back to life.
4. A test, an exercise or an invalid message never shows as a real warning, and never ends one.
5. My shelter is never called clear while a warning can't be placed on the map, or a file was
   rejected.
6. A bad file is reported with the place of its fault, and doesn't stop the others from being read.
