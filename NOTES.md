# Notes

## Open questions
- **Should a change of order across a missed mat count?** Say Ann leads Bo at mat 0, Bo's chip isn't read at mat 1, and Bo leads at mat 2. SPEC.md compares neighboring mats, and says that a missed mat never creates an overtake. So this counts as no overtake, and as no trade toward being rivals. The cost is that a real pass goes without its picture. In bench/city.stet, where a mat misses one runner in a hundred, that loses about 3% of the people whom a runner started behind and finished ahead of.
- **Should a chip that's read twice at one mat be forgiven?** Today the race is refused, and the failure names the mat and the bib. Only the caller knows whether it was an echo or a second lap.
- **May a short list for the whole race cost a sort?** SPEC.md asks for time in proportion to the number of overtakes. A leg's list meets that. A whole-race list comes in the order of bibs, so a short one takes k log k, which tuning added to rule 5. A radix sort would remove the log, but `sort_by_int` measured slower than today's sort at every size tried, from 16 bibs to 10 million. Over that range, today's goes from about 1 ns a bib to 4.
- **How small does "succinct" have to be?** The tuning ticket puts time before memory, so a race takes about 20 bytes for each runner at each mat, where the slower design took 6. No pairs are stored. Halving `max_set_count` in succinct/prefix_sets.stet would save 4 of those bytes, for about 3% more time.
- **Will there be races in which most mats miss most runners?** The table of places has a cell for every runner at every mat, so memory can grow as the square of the input. 10,000 mats that each read five new bibs are 200 kB of input and take 1.1 GB, and nothing refuses a race that won't fit. A marathon is nowhere near this. A relay of thousands of stages, or lists from an untrusted source, would need a second layout that stores only the readings, or a limit that the caller sets.

## Rules that must always hold
1. I passed someone on a leg exactly when she was ahead of me at its first mat and behind me at its second. My lists have all of those people, once each, and nobody else.
2. On a leg, the runners I passed, minus the runners who passed me, are the places I gained among those recorded at both mats.
3. A missed mat, mine or anyone else's, never creates an overtake.
4. My rivals are exactly the people who traded places with me on more than one leg.
5. Listing my overtakes takes time in proportion to their number, however large the field is. My lists for the whole race and my rivals also take a little for each leg. If I have too few overtakes to pay for a pass over the field, or for comparing each rival with me on every leg, those are sorted, in k log k time for k overtakes.
6. Pairs are never stored: a race takes no more memory when everyone passes everyone than when nobody does.

## Other rules
- There are no ties. The order of a mat's list decides who was ahead.
- A runner may first appear at any mat, and may come back after missing any number of them.
- A mat may be empty. A race with fewer than two mats has no legs.
