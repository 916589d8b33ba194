# Lichens on a Boulder

Grows rival lichens over a bumpy, sunlit boulder for centuries. Spores land, and colonies creep
outward, stall against rivals or overgrow them, crack, and die back from the middle.

    stet build -o lichens
    ./lichens --out boulder
    ./lichens species.csv --out boulder-north --ages 50,100,300 --seed 7 --from north

A run takes about ten seconds. It prints who holds how much rock at each age, and saves:

| File | What it has |
|-|-|
| `year-040.ppm` and so on | a portrait at each age |
| `display.svg` | a poster with the portraits, their figures, a chart and a key. Open it in a browser |
| `cover.csv` | the patches held by each species, by dead crust and by nothing, at each age |
| `colonies.csv` | the patches held by each living colony, at each age |

| Option | Default | |
|-|-|-|
| `--ages` | 40,90,160,300 | the years to show, from 0 to 10000 |
| `--seed` | 1 | each gives another boulder and history |
| `--size` | 60 | about how wide the boulder is, from 5 to 300 cm |
| `--from` | east | the side that's shown: `north`, `northeast` and so on. The south is sunny |
| `--width` | 1600 | the portraits' width, from 16 to 6000 pixels |

The largest size takes about two minutes, and the largest width about 3 GB of memory. The exit code
is 2 for a bad option or species list, and 1 if something couldn't be saved.

## The species list
It's a CSV file with a row for each lichen. [species.csv](species.csv) is the one that's built in,
and its habits were chosen to make a good display and aren't field measurements.

| Column | What it has | If it's blank or missing |
|-|-|-|
| `name` | any name without a semicolon | |
| `color` | such as `#bcc24e` | |
| `growth` | the most millimeters that its edge moves in a year | |
| `likes` | `sun`, `damp` or `either` | |
| `overgrows` | the lichens whose living ground it may take, with `;` between them | none |
| `form` | `crust`, `rosette` or `powder` | `crust` |
| `lifespan` | the years that a patch lives before it can die | 100 |
| `spores` | `rare`, `common` or `abundant` | `common` |

## What's proved, and what's tested
The rock is divided into patches about 2 mm across. A patch has room for only one owner, by its type.

Proved, for every change to a patch (src/ground.stet):
- A living patch passes to another colony only if the list lets that species overgrow its owner's.
- It never passes to another colony of the same species, and colonies are never merged or renumbered.
- Unless it's overgrown, it lives for at least its species' lifespan, however old its colony is.
- No colony gains a patch from the day that it's three of its species' lifespans old.

Proved of the count (src/census.stet): the figure for each colony, each species and dead crust is
exactly the number of such patches, and with bare rock they cover the boulder once.

Only tested: reading the list; writing the counts into the tables and the poster, with their
percentages and numbers of colonies; that colonies creep only onto touching patches, and no faster
than their rate; sun and damp; that each change is given the right date; that centers do die first,
and that a colony dies out once it has stopped; that a seed repeats its history; and the pictures.
Indexes and arithmetic that aren't proved safe are checked as the program runs.
