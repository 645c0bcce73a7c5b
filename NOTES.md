# Notes

## Open questions
None.

## Rules that must always hold
1. I passed someone on a leg exactly when she was ahead of me at its first mat and behind me at its second, so a missed mat, mine or anyone else's, never creates an overtake. My lists have all of those people, once each, and nobody else.
2. On a leg, the runners I passed, minus the runners who passed me, are the places I gained among those recorded at both mats.
3. My rivals are exactly the people who traded places with me on more than one leg.
4. Listing my overtakes on a leg takes time in proportion to their number, however large the field is. My lists for the whole race and my rivals cost at most a fixed amount for each overtake and each leg.
5. Pairs are never stored: a race takes no more memory when everyone passes everyone than when nobody does.
6. My shortlist only has people I really passed, once each. It never leaves out someone with an allowed shot while it has room or holds a worse one. Asking for more entries only adds to its end.
7. A short shortlist is quick. Its time and memory may grow with the mats, the cameras given and the entries returned. They don't grow with how many people I passed, how many of them declined pictures, how wide the gaps are, or how large the field is, beyond what a leg's list pays for that.
8. Someone who declined pictures is on nobody's shortlist, and her own is empty. Declining changes no other kind of answer, and never costs anyone a shot of two people who didn't decline.
9. Shortlists add at most a third to a race's memory, whoever declined, against 718328a, the last commit without them. At every size, that limits the data that a race holds, both by `byte_count()` and on the heap. For a race that took at least 40 MB then, it also limits the program's peak resident memory, less that of a run that only makes the mats.

## Other rules
- There are no ties. The order of a mat's list decides who was ahead.
- A runner may first appear at any mat, and may come back after missing any number of them.
- A race with fewer than two mats has no legs.
- If several bibs are read twice, the failure names the first mat with a repeat, and the first bib that it read again. It makes no difference whether she declined.
- A negative limit on a shortlist panics even if a camera would have been refused.
- Shortlists may double the time to build a race, whoever declined, against 718328a.
