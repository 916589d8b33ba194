# Notes

## Rules that must always hold
1. Each patch of rock has one living owner at most.
2. The tables and the events' lines say what really happened. Every patch is counted once, under whoever holds it, even a planted colony. An event's losses match the patches exactly, and a planting's line, with any reason for its failure, is true at its turn.
3. A colony takes a rival's living ground only when the species list allows it.
4. Two colonies of the same species stay two colonies when they meet, and neither takes from the other.
5. Once it has landed, as a spore or by planting, a colony only creeps onto patches that touch its own, and no faster than its species grows.
6. Unless it's overgrown or an event kills it, a patch lives out its species' lifespan, so a colony dies roughly from its old middle outward.
7. From the day that a colony is three of its species' lifespans old, counted from when it landed, it gains no patch, whether bare, cleared or a rival's. The patches that it holds still live, die and can be overgrown like any others.
8. The same list, story, seed and size give the same history, whichever ages are pictured.
9. Empty rows below a header change nothing but line numbers. Like them, blank columns, capitals in a word, and doubled or hard spaces in a name never change the history.
10. At each age, no two rows of the table by species have the same name.
11. Adding an event to a story changes nothing before that event's year.
12. A fire, a scrape, a smog or a shade kills only on its own side, or only its named lichens, and hands no patch to any colony.
13. Opposite sides share no patch and miss none.
14. A planting changes no patch but the summit, and never takes on dead crust or during a smog on its lichen. One that fails uses no number, and leaves the boulder's whole history as it would have been.

## Other rules

### Growth
- A lichen that likes sun or damp grows at down to a twentieth of its rate elsewhere, and its spores take hold there as seldom.
- On a square meter in a century, about 25 spores of a rare lichen land, 70 of a common one and 180 of an abundant one.
- Spores land all through the years, and take hold only on clear rock, even if their species could overgrow what's there.
- Two species may each overgrow the other, and their border then moves both ways.
- Overgrowing a patch takes a year's wait, and then goes at 45% of the usual pace.
- A patch dies up to about a third later than its lifespan, so a colony's very middle needn't die first. Its dead crust counts as bare rock after nine years.
- A colony doesn't grow back over ground where it was the last to die, even by fire, unless that ground has been scraped. Once a rival has moved in, that ground is the rival's, so the colony may win back its dead center by overgrowing it.
- A colony slows after one and a half lifespans. A creep onto the next patch keeps the pace that it set out with, unless shade comes or goes.
- Uneven footing costs a colony up to 45% of its pace, which makes its outline lobed.
- A colony that's cut into pieces is still one colony.

### Events
- A side has the same ragged edge in every event.
- Crust that was dead before a fire isn't charred by it.
- After a scrape, survivors set out afresh for each patch that it cleared, unless they're too old to spread. A creep onto rock where nothing had grown carries on.
- A creep goes by the shade on the patch that it's heading for. When that changes, it keeps the distance that it has covered. The year's wait before overgrowing stays a year.
- Two shades on a patch are no darker than one, and a span that begins as another ends leaves no gap.
- A planting's line gives no losses, even if it overgrew a rival on the summit.

### Reading lists and stories
- A row with more cells than its header is refused, even if the extra ones are blank, since that catches a stray comma. A row may stop short of blank headings at the header's end.
- A row that's wholly empty may have any number of cells, and they may hold spaces of any kind or line breaks. Above the header, only an empty line is skipped.
- A blank column's heading and cells may hold those too, and a file with only blank columns counts as empty. An empty file is a story with no rows.
- Spaces and line breaks are dropped from around the list's names and words, and from around all of a story's cells. Years are whole numbers.
- An unknown column, an unknown rival or a repeated name is refused, and so is a list in which a species overgrows itself.
- Under `overgrows` or `lichens`, a tab or a line break inside a name counts as a space. A character of no width doesn't.
- A lichen that's named twice in a cell counts once, and spare semicolons beside a name are ignored, even for a planting.
- A `lichens` cell with only semicolons is refused, and a smog doesn't read it as all of them.
- Warnings of slow lichens come in the list's order, before the growing starts. Only growth and lifespan decide them.

### The tables and the poster
- The tables cover the whole boulder above the turf, including the side that a portrait doesn't show. A percentage is a share of the patches, which are of nearly equal size, and is rounded by itself to the nearest tenth, with a tie going up.
- The poster shows a run of ordinary spaces in a name as one, though the printout and the tables keep them all.
- On the poster, a name or a word that's too long for its place is set in smaller type.
- On the poster, events are numbered in the order that they happened. A span that outlasts the last age runs to the chart's edge, and is listed with its own `until`.
