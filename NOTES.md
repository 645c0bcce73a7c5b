# Notes

## Open questions
None.

## Rules that must always hold
1. I passed someone on a leg exactly when she was ahead of me at its first mat and behind me at its second. My lists have all of those people, once each, and nobody else.
2. On a leg, the runners I passed, minus the runners who passed me, are the places I gained among those recorded at both mats.
3. A missed mat, mine or anyone else's, never creates an overtake.
4. My rivals are exactly the people who traded places with me on more than one leg.
5. Listing my overtakes on a leg takes time in proportion to their number, however large the field is. My lists for the whole race and my rivals cost at most a fixed amount for each overtake and each leg.
6. Pairs are never stored: a race takes no more memory when everyone passes everyone than when nobody does.
7. My shortlist only has people I really passed, once each. It never leaves out someone with an allowed shot while it has room or holds a worse one. Asking for more entries only adds to its end.
8. A short shortlist is quick. Its time and memory may grow with the mats, the cameras given and the entries returned. They don't grow with how many people I passed, how many of them declined pictures, how wide the gaps are, or how large the field is, beyond what a leg's list pays for that.
9. No shortlist offers a picture of someone who declined. She's on nobody's, and her own is empty.
10. Declining changes nothing but shortlists, and never costs anyone a shot of two people who didn't decline.
11. Shortlists add at most a third to a race's memory, whoever declined, against 718328a, the last commit without them. At every size, that limits the data that a race holds, both by `byte_count()` and on the heap. For a race that took at least 40 MB then, it also limits the program's peak resident memory, less that of a run that only makes the mats.

## Other rules
- There are no ties. The order of a mat's list decides who was ahead.
- A runner may first appear at any mat, and may come back after missing any number of them.
- A mat may be empty. A race with fewer than two mats has no legs.
- A change of order across a missed mat is no overtake, and no trade toward being rivals.
- A bib that's read twice at one mat refuses the whole race, whether or not she declined.
- Memory may grow with runners × mats, even where most mats miss most runners. Nothing refuses a race that won't fit.
- Shortlists may double the time to build a race, whoever declined.
- A pass has a shot at each of its leg's two mats that has a camera. A shot's gap counts everyone whom that mat recorded between the two, even those who declined. It's allowed if that's at most the widest gap, and neither of the two declined.
- The better shot has the smaller gap, then the later mat, then the lower bib. A shortlist has each person's best, from best to worst.
- She stayed ahead of someone if she led at the last mat that recorded them both, with or without a camera.
- A camera at a mat that the race doesn't have is refused, even if no entries are wanted or she declined. The failure names the first such mat given, which may be negative.
- The bibs of those who declined are given when the race is built, and can't change. They may come in any order, and a repeat changes nothing. One that no mat recorded is ignored, and doesn't become a runner.
- A negative number of entries or widest gap is the caller's bug, and panics.
