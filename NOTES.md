# Notes

## Open questions
None.

## Rules that must always hold
1. Each patch of rock has one living owner at most.
2. The table matches the patches exactly: every patch is counted once, under whoever holds it.
3. A colony takes a rival's living ground only when the species list allows it.
4. Two colonies of the same species stay two colonies when they meet, and neither takes from the other.
5. Once its spore has landed, a colony only creeps onto patches that touch its own, and no faster than its species grows.
6. Unless it's overgrown, a patch lives out its species' lifespan, so a colony dies roughly from its old middle outward.
7. The same list, seed and size give the same history, whichever ages are pictured.
8. From the day that a colony is three of its species' lifespans old, counted from when its spore landed, it gains no patch, whether bare, cleared or a rival's.
9. Stopping costs a colony no ground: the patches that it holds live, die and can be overgrown like any others.
10. Empty rows below the list's header change nothing but line numbers.
11. At each age, no two rows of the table by species have the same name.
12. A list that was accepted, and still is, gives the same history, printout and pictures as before.

## Other rules
- The table is given both by species and by colony.
- The tables cover the whole boulder above the turf, including the side that a portrait doesn't show. A percentage is a share of the patches, which are of nearly equal size, and is rounded by itself to the nearest tenth, with a tie going up.
- A lichen that likes sun or damp grows at down to a twentieth of its rate elsewhere, and its spores take hold there as seldom.
- On a square meter in a century, about 25 spores of a rare lichen land, 70 of a common one and 180 of an abundant one.
- Spores land all through the years, and take hold only on clear rock, even if their species could overgrow what's there.
- Two species may each overgrow the other, and their border then moves both ways.
- A list in which a species overgrows itself is refused.
- Overgrowing a patch takes a year's wait, and then goes at 45% of the usual pace.
- A patch dies up to about a third later than its lifespan, so a colony's very middle needn't die first. Its dead crust blocks everyone for nine years, and then counts as bare rock.
- A colony doesn't grow back over ground where it was the last to die. Once a rival has moved in, that ground is the rival's, so the colony may win back its dead center by overgrowing it.
- A colony slows after one and a half lifespans. A creep onto the next patch keeps the pace that it set out with.
- Uneven footing costs a colony up to 45% of its pace, which makes its outline lobed.
- A colony that's cut into pieces is still one colony. Colonies are numbered from 1 in the order that they landed.
- Names in the list are matched without regard to case, and spaces and line breaks around them are dropped. An unknown column, an unknown rival, a repeated name or a control character inside a name is refused, and so is a name that matches Bare rock or Dead crust.
- An empty row may have any number of cells, and they may hold spaces of any kind or line breaks. Above the header, only an empty line is skipped.
- Warnings of slow lichens come in the list's order, before the growing starts. Only growth and lifespan decide them. A run that's refused gives only its refusal.
- On the poster, a name that's too long for a panel is set in smaller type.
- A run replaces the files that it writes, and never removes others, such as portraits of other ages.
- A run that would overwrite its own species list is refused before it saves anything.
