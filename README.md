# Lichens on a Boulder

Grows rival lichens over a bumpy, sunlit boulder for centuries. Spores land, and colonies creep
outward, stall against rivals or overgrow them, crack, and die back from the middle.

    stet build -o lichens
    ./lichens --out boulder
    ./lichens species.csv --out boulder-north --ages 50,100,300 --seed 7 --from north

A run takes about ten seconds. It prints who holds how much rock at each age, and saves:

| File | What it has |
|-|-|
| `year-040.ppm` and so on | a portrait at each age |
| `display.svg` | a poster with the portraits, their figures, a chart, any events, and a key with a sample of each lichen. Open it in a browser, where it fills the width and scrolls down. It prints on one page |
| `cover.csv` | the patches held by each species, by dead crust and by nothing, at each age |
| `colonies.csv` | the patches held by each living colony, at each age |

Both CSV files begin with a UTF-8 byte-order mark, so that Excel shows accented names properly.

A run replaces the files that it writes. It never removes portraits of other ages, even if they show
another boulder, so use a folder for each boulder. A run that's stopped may leave a mix of old and new
files.

| Option | Default | |
|-|-|-|
| `--story` | none | a CSV file of fires, scrapes, smog, shade and plantings |
| `--ages` | 40,90,160,300 | the years to show, from 0 to 10000. A comma always separates two years, so `1,000` is years 1 and 0 |
| `--seed` | 1 | each gives another boulder and history |
| `--size` | 60 | about how wide the boulder is, from 5 to 300 cm |
| `--from` | east | the side that's shown: `north`, `northeast` and so on. The south is sunny |
| `--width` | 1600 | the portraits' width, from 16 to 6000 pixels |

An option that's given twice is refused, even with the same value. `-o` is another name for `--out`.

The largest size takes about two minutes, and the largest width about 3 GB of memory. The exit code
is 2 for a bad option, species list or story. It's 1 if something couldn't be saved, and the folder
may then hold a mix of new files and earlier ones.

Lists and stories must be UTF-8, which a spreadsheet saves as "CSV UTF-8". Any other file is refused
at the line of its first bad byte.

## The species list
It's a CSV file with a row for each lichen. [species.csv](species.csv) is the one that's built in,
and its habits were chosen to make a good display and aren't field measurements. A row below the
header whose cells are all blank is skipped, though it counts for line numbers. A column whose heading
and cells are all blank is ignored, and anything under a blank heading is refused. The words under
`likes`, `form` and `spores` match in any case.

| Column | What it has | If it's blank or missing |
|-|-|-|
| `name` | any name without a semicolon or a control character, except Bare rock and Dead crust | |
| `color` | such as `#bcc24e` | |
| `growth` | the most millimeters that its edge moves in a year | |
| `likes` | `sun`, `damp` or `either` | |
| `overgrows` | the lichens whose living ground it may take, with `;` between them | none |
| `form` | `crust`, `rosette` or `powder` | `crust` |
| `lifespan` | the years that a patch lives before it can die | 100 |
| `spores` | `rare`, `common` or `abundant` | `common` |

Names match in any case, and any run of spaces inside one, even hard spaces, counts as one ordinary
space. They're shown as the list spells them.

If a lichen's growth times its lifespan is 2 mm or less, it may stay as specks, since a patch of rock
is about that wide. Each such lichen gets a warning on standard error, and the run goes on. One just
over that limit gets no warning, but may still stay as specks, as may a damp lover that's planted on
the sunny summit.

## The story
It's a CSV file with a row for each event, and is read as the species list is. This is
[story.csv](story.csv):

    year,event,side,lichens,until,caption
    120,fire,south,,,A grass fire
    170,smog,,Rock shield; Salted shield,230,The mill burns coal
    200,shade,west,,280,An oak grows up
    260,scrape,north,,,A plow

These ages show the fire's char, the smog's dead crust, the plow's work and the recovery:

    ./lichens --story story.csv --out boulder-story --ages 120,175,260,300

Only `year` and `event` are required, and words and names match in any case. Every event takes a
`caption`, which can't have a control character. A cell that its event doesn't take must be blank.

| `event` | It takes | What it does |
|-|-|-|
| `fire` | `side` | kills every living patch there, and leaves charred crust |
| `scrape` | `side` | makes every patch there bare at once, so that survivors can creep back |
| `smog` | `lichens`, `until` | kills those lichens, or all if it's blank, and none of their spores take hold while it lasts |
| `shade` | `side`, `until` | makes the rock there sunless and fully damp while it lasts. The portraits' light stays the same |
| `plant` | `lichens`, which must name exactly one | starts a new colony of that lichen on the summit, the patch straight above the boulder's middle |

`side` is one of the eight that `--from` takes, or blank for the whole boulder. It's the half that
lies that way, with a ragged edge. `year` and `until` are from 0 to 10000, and `until` is the later,
or blank for never.

An event happens, or ends, as the boulder reaches that age, before it's counted or pictured. Events
go by year and then in the file's order, and those after the last age don't happen. Each that does is
printed after the tables, and is marked and listed on the poster. A fire, a scrape or a smog comes with
the patches that it killed and the colonies that it left with none.

### Planting
This story gives visitors one colony to follow from its first day:

    year,event,lichens,caption
    0,plant,Rock shield,Watch this one grow
    29,plant,Map lichen,

A planted colony counts as having landed that day, gets the next number in `colonies.csv`, and then
lives like any other. Its line says what happened:

    Year 0: planted Rock shield as colony 1
    Year 29: planted Map lichen, which did not take on colony 1 (Rock shield)

Sun, damp and shade don't affect whether it takes. If it doesn't, its line and the poster give the
first of these reasons that applies:
- `in the smog`, during a smog on that lichen. One that ends in that year is over, and one that begins
  in that year counts only if its row is earlier.
- `on dead crust`.
- `on colony 1 (Rock shield)`, if a living colony holds the summit and the list doesn't let the planted
  lichen overgrow that one's. A `scrape` in an earlier row can clear the way.

A planting that fails uses no number and changes nothing on the boulder, and the run goes on.

## What's proved, and what's tested
The rock is divided into patches about 2 mm across. A patch has room for only one owner, by its type.

Proved, for every change to a patch (src/ground.stet):
- A living patch passes to another colony only if the list lets that species overgrow its owner's.
- It never passes to another colony of the same species, and colonies are never merged or renumbered.
- Unless it's overgrown, burned, scraped or killed by smog, it lives for at least its species'
  lifespan, however old its colony is.
- No colony gains a patch from the day that it's three of its species' lifespans old.
- Once it has landed or been planted, a colony spreads only to patches that touch its living ones, and
  no faster than its species grows. Finding which patches touch is only tested.
- Unless it's scraped, dead crust blocks everyone for nine years, and the colony that died there is
  never the next to hold the patch. It may get the patch back once another has held it.
- A landing, a planting, a creep or a death changes that one patch and no other. A refused one changes
  no ground.

Proved of a story's events (src/ground.stet, src/outcome.stet, src/side.stet, src/story.stet,
src/turns.stet and src/growth.stet):
- By any age, the run has listed each event up to that age once, in order of year, and no later one.
  The order within a year is only tested.
- A fire kills just the living patches on its side, a scrape bares just its side, a smog kills just
  its lichens, and shade changes no patch. None of those four hands a patch to any colony.
- Their losses are exactly the living patches that they killed and the colonies that they left with
  none.
- Opposite sides share no patch and miss none. Which half each side covers is only tested.
- A planting takes exactly when none of the three reasons under [Planting](#planting) stops it. It
  then starts the next colony on the summit, and changes no other patch. Where the summit lies is only
  tested.
- A planting that fails changes nothing on the boulder and uses no number. That the later years are
  the same as without it is only tested.
- The reason that's found for a failed planting is true at its turn, and is the smog whenever that
  applies. If it's a colony, that's the summit's living holder, with the right lichen.
- A colony that's listed as planted is of its row's lichen, and began on the summit on that day.

Those proofs cover each event by itself. It's only tested that the run carries out every event that it
lists, and that the printout and the poster say what came of it. So "did not take" isn't proved to
mean that the planting was tried and failed.

Proved of the passing years (src/growth.stet, src/pausing.stet and src/ages.stet):
- Everything happens in order of date, a patch's gain or death is dated the day that it happens, and
  colonies are numbered in the order that they landed.
- Stopping to count or picture an age doesn't change the history, for any list, story, seed and
  boulder.
- The run's list of stops is in order, and has each chosen age once. That the command follows that
  list is only tested.

Proved of the table (src/census.stet):
- The figure for each colony, each species and dead crust is exactly the number of such patches, and
  with bare rock they cover the boulder once.
- A species' number of colonies is how many of them hold a living patch.
- No two rows of an age have exactly the same name, for any list that's accepted. That names which
  differ only in case or in their spaces are refused is only tested.
- Each row has the right name and figures, and its share to the nearest tenth of a percent. Putting
  the rows in `cover.csv`, the printout and the poster is only tested, as is writing `colonies.csv`.

Proved of the command (src/main.stet): a run that's refused for its species list or its story has
saved no file and given no warning. That it's refused whenever it would overwrite either is only
tested.

Only tested, on generated lists, stories and seeds:
- That colonies do creep, and reach each patch on the day that they should (src/history.tests). That
  covers overgrowing, sun and damp, slowing with age, shade, and creeping back after a scrape.
- That adding an event changes nothing before its year.
- That a story gives the same history without its failed plantings, and that a planting takes or
  fails as it should, and prints the right reason, when other events share its year.
- That no spore takes hold in its smog, and that shade changes nothing if every lichen likes either.
- That patches do die in their time, and that a colony dies out once it has stopped.
- That the command shows the same history whatever the ages, side and width.
- That empty rows change nothing but line numbers.
- That blank columns, capitals in a word and the spaces in a name don't change what a file means.
- That a file that isn't UTF-8 is refused at the right line.
- Which lichens get a warning.
- That no text on the poster overlaps, in a font as wide as Times.

Only tested, mostly on fixed cases: reading the list and the story; that patches are of about equal
size; how often spores land and take hold; that centers die first; that each portrait and panel shows
its own year from the side that was asked for; that the chart agrees with the table and the story;
the byte-order marks; that a repeated option is refused; that Chromium shows the poster at full width
and prints it on one page (test/poster.py); and how the pictures look.

The proofs don't say that a run finishes. Indexes and arithmetic that aren't proved safe are checked
as the program runs.
