# Notes

## Open questions
- Should a row with more cells than its header be accepted if the extra ones are blank? For now it's refused, since a stray comma, as in a growth of `1,5`, would otherwise shift the later cells without a word.

## Rules that must always hold
1. Each patch of rock has one living owner at most.
2. The table matches the patches exactly: every patch is counted once, under whoever holds it.
3. A colony takes a rival's living ground only when the species list allows it.
4. Two colonies of the same species stay two colonies when they meet, and neither takes from the other.
5. Once it has landed, as a spore or by planting, a colony only creeps onto patches that touch its own, and no faster than its species grows.
6. Unless it's overgrown or an event kills it, a patch lives out its species' lifespan, so a colony dies roughly from its old middle outward.
7. The same list, story, seed and size give the same history, whichever ages are pictured.
8. From the day that a colony is three of its species' lifespans old, counted from when it landed, it gains no patch, whether bare, cleared or a rival's.
9. Stopping costs a colony no ground: the patches that it holds live, die and can be overgrown like any others.
10. Empty rows below the header of a list or a story change nothing but line numbers.
11. At each age, no two rows of the table by species have the same name.
12. Without a story, a list that was accepted, and still is, gives the same history, printout, tables and portraits as before.
13. Adding an event to a story changes nothing before that event's year.
14. A fire, a scrape, a smog or a shade kills only on its own side, or only its named lichens, and hands no patch to any colony.
15. An event's losses match the patches exactly.
16. Opposite sides share no patch and miss none.
17. A planting changes no patch but the summit, and never takes on dead crust or during a smog on its lichen.
18. A planting that fails uses no number, and leaves the boulder's whole history as it would have been.
19. The tables count a planted colony exactly, and its printed line says what really happened.
20. A story with no planting gives the same results as before there were plantings.
21. A run that was accepted, and still is, gives the same history, tables and portraits as before.
22. Blank columns, capitals in a word, and doubled or hard spaces in a name never change the history.
23. The reason given for a failed planting is true of the summit, or the smog, at that planting's turn.

## Other rules
- The table is given both by species and by colony.
- The tables cover the whole boulder above the turf, including the side that a portrait doesn't show. A percentage is a share of the patches, which are of nearly equal size, and is rounded by itself to the nearest tenth, with a tie going up.
- A lichen that likes sun or damp grows at down to a twentieth of its rate elsewhere, and its spores take hold there as seldom.
- On a square meter in a century, about 25 spores of a rare lichen land, 70 of a common one and 180 of an abundant one.
- Spores land all through the years, and take hold only on clear rock, even if their species could overgrow what's there.
- Two species may each overgrow the other, and their border then moves both ways.
- A list in which a species overgrows itself is refused.
- Overgrowing a patch takes a year's wait, and then goes at 45% of the usual pace.
- A patch dies up to about a third later than its lifespan, so a colony's very middle needn't die first. Its dead crust blocks everyone for nine years, and then counts as bare rock.
- A colony doesn't grow back over ground where it was the last to die, even by fire, unless that ground has been scraped. Once a rival has moved in, that ground is the rival's, so the colony may win back its dead center by overgrowing it.
- A colony slows after one and a half lifespans. A creep onto the next patch keeps the pace that it set out with, unless shade comes or goes.
- Uneven footing costs a colony up to 45% of its pace, which makes its outline lobed.
- A colony that's cut into pieces is still one colony. Colonies are numbered from 1 in the order that they landed.
- Spaces and line breaks around the list's names and words are dropped. An unknown column, an unknown rival, a repeated name or a control character inside a name is refused, and so is a name that matches Bare rock or Dead crust.
- Under `overgrows` or `lichens`, a tab or a line break inside a name counts as a space. A character of no width doesn't.
- The poster shows a run of ordinary spaces in a name as one, though the printout and the tables keep them all.
- An empty row may have any number of cells, and they may hold spaces of any kind or line breaks. Above the header, only an empty line is skipped.
- A blank column's heading and cells may hold those too, and a file with only blank columns counts as empty. A row may stop short of blank headings at the header's end.
- Warnings of slow lichens come in the list's order, before the growing starts. Only growth and lifespan decide them. A run that's refused gives only its refusal.
- On the poster, a name or a word that's too long for its place is set in smaller type.
- A run replaces the files that it writes, and never removes others, such as portraits of other ages.
- A run that would overwrite its own species list or story is refused before it saves anything.
- An empty file is a story with no rows. Spaces and line breaks around a story's cells are dropped, and a caption is then refused for the same characters as a name. Years are whole numbers.
- A `lichens` cell with only semicolons is refused, and a smog doesn't read it as all of them.
- A lichen that's named twice in a cell counts once, and spare semicolons beside a name are ignored, even for a planting.
- A planting's line gives no losses, even if it overgrew a rival on the summit.
- A side has the same ragged edge in every event.
- Crust that was dead before a fire isn't charred by it.
- After a scrape, survivors set out afresh for each patch that it cleared, unless they're too old to spread. A creep onto rock where nothing had grown carries on.
- A creep goes by the shade on the patch that it's heading for. When that changes, it keeps the distance that it has covered. The year's wait before overgrowing stays a year.
- Two shades on a patch are no darker than one, and a span that begins as another ends leaves no gap.
- On the poster, events are numbered in the order that they happened. A span that outlasts the last age runs to the chart's edge, and is listed with its own `until`.
