# Lichens on a Boulder

This program makes a display for a nature center, which shows how one boulder changes over three
hundred years. A naturalist lists some lichens and their habits, and the program grows them on a
bumpy, sunlit rock. Spores land, and colonies creep outward, stall against rivals or overgrow them,
crack, and die back from the middle. You get portraits of the boulder at the ages that you choose, a
table of who holds how much rock, and a poster with both.

The rock is divided into *patches*, each about 2 mm across, and the tables count those. A *colony* is
all that has grown from one spore or one planting.

## A first run
From this folder, build the program and grow a boulder with the seven built-in lichens:

    stet build -o lichens
    ./lichens --out boulder --ages 90,300

The run takes several seconds, and prints a table for each age:

    Year 90          colonies  patches  percent
    Map lichen             49    13264     10.2
    Sunburst lichen        16    15900     12.2
    Rock shield            19    15736     12.1
    Rim lichen             21     7735      5.9
    Rusty tile             25     4949      3.8
    Salted shield          12     8719      6.7
    Dust lichen             9     6460      5.0
    Dead crust                     402      0.3
    Bare rock                    57064     43.8

    Year 300         colonies  patches  percent
    Map lichen             72    27022     20.7
    Sunburst lichen        14     8132      6.2
    Rock shield            18    10559      8.1
    Rim lichen             43    22525     17.3
    Rusty tile             31     9330      7.2
    Salted shield          12     5853      4.5
    Dust lichen            14     8423      6.5
    Dead crust                    4907      3.8
    Bare rock                    33478     25.7

A lichen's row gives its living colonies, the patches that they hold, and their share of the whole
boulder. Dead crust is lichen that has died and hasn't yet flaked off.

The run also saves these files in the folder `boulder`. Begin by opening `display.svg` in a browser.

| File | What it is |
|-|-|
| `display.svg` | This is the poster. It has the portraits, their figures, a chart, any events, and a key with a sample of each lichen. It fills a browser's width and scrolls down, and it prints on one page. |
| `year-090.ppm`, `year-300.ppm` | These are the portraits, one for each age. |
| `cover.csv` | This gives the patches held by each species, by dead crust and by nothing, at each age. |
| `colonies.csv` | This gives the patches held by each living colony at each age. Colonies are numbered from 1 in the order that they landed. |

## Options
Only `--out` is required.

| Option | Default | What it does |
|-|-|-|
| `--out` or `-o` | | It names the folder to save in. Use a new one for each boulder. |
| `--ages` | 40,90,160,300 | It chooses the years to show. |
| `--seed` | 1 | Each seed gives another boulder and another history. |
| `--size` | 60 | It says about how wide the boulder is, in centimeters. |
| `--from` | east | It chooses the side that's shown: `north`, `northeast` and so on. The south is sunny. |
| `--width` | 1600 | It sets the portraits' width, in pixels. |
| `--story` | none | It names a [story](#the-story) of fires, scrapes, smog, shade and plantings. |

## The species list
The list is a CSV file with a row for each lichen. This is [species.csv](species.csv), the one that's
built in. Its habits were chosen to make a good display, and aren't field measurements.

    name,color,growth,likes,overgrows,form,lifespan,spores
    Map lichen,#bcc24e,0.55,sun,,crust,400,abundant
    Sunburst lichen,#e8922e,1.0,sun,Map lichen; Rusty tile,rosette,55,common
    Rock shield,#b4c9a2,1.1,either,Map lichen; Rim lichen; Rusty tile,rosette,60,rare
    Rim lichen,#dddad0,0.6,either,Rusty tile,crust,170,common
    Rusty tile,#a06a4a,0.45,either,,crust,220,common
    Salted shield,#9db3ba,1.0,damp,Rim lichen; Dust lichen,rosette,65,common
    Dust lichen,#8fc096,0.9,damp,Map lichen; Rusty tile,powder,90,common

To grow your own lichens, edit a copy in a spreadsheet and save it as "CSV UTF-8". Then give its name
in place of `species.csv` here:

    ./lichens species.csv --out boulder-north --ages 50,100,300 --seed 7 --from north

| Column | What to write | If it's blank or missing |
|-|-|-|
| `name` | Give the name that visitors will see. | It's required. |
| `color` | Give a color such as `#bcc24e`. | It's required. |
| `growth` | Give the most millimeters that its edge moves in a year. | It's required. |
| `likes` | Write `sun`, `damp` or `either`. | It's required. |
| `overgrows` | Name the lichens whose living ground it may take, with `;` between them. | It overgrows none. |
| `form` | Write `crust`, `rosette` or `powder`. | It's `crust`. |
| `lifespan` | Give the years that a patch lives before it can die. | It's 100. |
| `spores` | Write `rare`, `common` or `abundant`. | It's `common`. |

Words and names match in any case. Any run of spaces inside a name, even hard spaces, counts as one
ordinary space. Names are shown as the list spells them.

## The story
A story says what befalls the boulder over the years. It's a CSV file with a row for each event, and
is read as the species list is. This is [story.csv](story.csv):

    year,event,side,lichens,until,caption
    120,fire,south,,,A grass fire
    170,smog,,Rock shield; Salted shield,230,The mill burns coal
    200,shade,west,,280,An oak grows up
    260,scrape,north,,,A plow

These ages show the fire's char, the smog's dead crust, the plow's work and the recovery:

    ./lichens --story story.csv --out boulder-story --ages 120,175,260,300

That run prints these lines after its tables:

    Year 120: fire killed 51238 patches and 73 colonies
    Year 170: smog killed 14746 patches and 25 colonies
    Year 200: shade
    Year 260: scrape killed 42202 patches and 66 colonies

Only `year` and `event` are required, and words and names match in any case. Every event takes a
`caption`, which can't have a control character. A cell that its event doesn't take must be blank.

| `event` | It takes | What it does |
|-|-|-|
| `fire` | `side` | It kills every living patch there, and leaves charred crust. |
| `scrape` | `side` | It makes every patch there bare at once, so that survivors can creep back. |
| `smog` | `lichens`, `until` | It kills those lichens, or all if it's blank, and none of their spores take hold while it lasts. |
| `shade` | `side`, `until` | It makes the rock there sunless and fully damp while it lasts. The portraits' light stays the same. |
| `plant` | `lichens`, which must name exactly one | It starts a new colony of that lichen on the summit, the patch straight above the boulder's middle. |

`side` is one of the eight that `--from` takes, or blank for the whole boulder. It's the half that
lies that way, with a ragged edge. `year` and `until` are from 0 to 10000, and `until` is the later,
or blank for never.

An event happens, or ends, as the boulder reaches that age, before it's counted or pictured. Events
go by year and then in the file's order, and those after the last age don't happen. Each that does is
printed after the tables, and is marked and listed on the poster. A fire, a scrape or a smog comes with
the patches that it killed and the colonies that it left with none.

### Planting
This story gives visitors one colony to follow from its first day:

    year,event,lichens,caption
    0,plant,Rock shield,Watch this one grow
    29,plant,Map lichen,

A planted colony counts as having landed that day, gets the next number in `colonies.csv`, and then
lives like any other. Its line says what happened:

    Year 0: planted Rock shield as colony 1
    Year 29: planted Map lichen, which did not take on colony 1 (Rock shield)

Sun, damp and shade don't affect whether it takes. If it doesn't, its line and the poster give the
first of these reasons that applies:
- `in the smog`, during a smog on that lichen. One that ends in that year is over, and one that begins
  in that year counts only if its row is earlier.
- `on dead crust`.
- `on colony 1 (Rock shield)`, if a living colony holds the summit and the list doesn't let the planted
  lichen overgrow that one's. A `scrape` in an earlier row can clear the way.

A planting that fails uses no number and changes nothing on the boulder, and the run goes on.

## What's proved
The compiler proves these statements for every list, story and seed. They don't say that a run
finishes, and indexes and arithmetic that aren't proved safe are checked as the program runs.

### The brief's three rules
These come from [SPEC.md](SPEC.md), and their claims are in src/ground.stet and src/census.stet.

1. **Each patch has one living owner at most, and the table's figures match the patches exactly.** A
   patch has room for only one owner. The count for each colony, each species and dead crust is
   exactly the number of such patches, and with bare rock they cover the boulder once.
2. **A colony takes a rival's living ground only when the species list allows it.**
3. **Two colonies of the same species stay separate when they meet.** Neither takes a living patch
   from the other, and colonies are never merged or renumbered.

### Growing and dying
These claims are in src/ground.stet.

- Unless it's overgrown, burned, scraped or killed by smog, a patch lives for at least its species'
  lifespan, however old its colony is.
- No colony gains a patch from the day that it's three of its species' lifespans old.
- Once it has landed or been planted, a colony spreads only to patches that were found to touch its
  living ones, and no faster than its species grows.
- Unless it's scraped, dead crust blocks everyone for nine years, and the colony that died there is
  never the next to hold the patch. It may get the patch back once another has held it.
- A landing, a planting, a creep or a death changes that one patch and no other. A refused one changes
  no ground.

### A story's events
These claims are in src/ground.stet, src/outcome.stet, src/side.stet, src/story.stet, src/turns.stet
and src/growth.stet. Those about what an event does cover each event by itself.

- By any age, the run has listed each event up to that age once, in order of year, and no later one.
- A fire kills just the living patches on its side, a scrape bares just its side, a smog kills just
  its lichens, and shade changes no patch. None of those four hands a patch to any colony.
- Their losses are exactly the living patches that they killed and the colonies that they left with
  none.
- Opposite sides share no patch and miss none.
- A planting takes exactly when none of the three reasons under [Planting](#planting) stops it. It
  then starts the next colony on the summit, and changes no other patch.
- A planting that fails changes nothing on the boulder and uses no number.
- The reason that's found for a failed planting is true at its turn, and is the smog whenever that
  applies. If it's a colony, that's the summit's living holder, with the right lichen.
- A colony that's listed as planted is of its row's lichen, and began on the summit on that day.

### The passing years
These claims are in src/growth.stet, src/pausing.stet and src/ages.stet.

- Everything happens in order of date, a patch's gain or death is dated the day that it happens, and
  colonies are numbered in the order that they landed.
- Stopping to count or picture an age doesn't change the history, for any list, story, seed and
  boulder.
- The list of years at which to stop is in order, and has each chosen age once.

### The table's rows, and refused runs
These claims are in src/census.stet, src/species.stet and src/main.stet.

- A species' number of colonies is how many of them hold a living patch.
- No two rows of an age have exactly the same name, for any list that's accepted.
- Each row is made with the right name and figures, and its share to the nearest tenth of a percent.
- A run that's refused for its species list or its story has saved no file and given no warning.

## What's only tested
The proofs rely on these jobs, or stop short of them, so tests check that:
- The right patches are found to touch, each side covers the right half, and the summit lies above
  the boulder's middle.
- The rows are put in the printout, `cover.csv` and the poster as they were made, and `colonies.csv`
  has the colonies' counts.
- The command stops at each year in its list of stops.
- The events of one year go in the file's order.
- The run carries out every event that it lists, and the printout and the poster say what came of it.
  So "did not take" isn't proved to mean that the planting was tried and failed.
- Two names that differ only in case or in their spaces are refused.
- A run that would overwrite its list or its story is refused.

Tests on generated lists, stories and seeds check that:
- Colonies do creep, and reach each patch on the day that they should (src/history.tests). That covers
  overgrowing, sun and damp, slowing with age, shade, and creeping back after a scrape.
- Patches do die in their time, and a colony dies out once it has stopped.
- Adding an event changes nothing before its year.
- A story gives the same history without its failed plantings. A planting takes or fails as it should,
  and gives the right reason, when other events share its year.
- No spore takes hold in its smog, and shade changes nothing if every lichen likes either.
- The command shows the same history whatever the ages, side and width.
- Empty rows change nothing but line numbers. Blank columns, capitals in a word and the spaces in a
  name don't change what a file means.
- A file that isn't UTF-8 is refused at the right line.
- The right lichens get a warning.
- No text on the poster overlaps, in a font as wide as Times.

Tests that are mostly on fixed cases check that:
- Lists and stories are read correctly, and a repeated option is refused.
- Patches are of about equal size, spores land and take hold as often as they should, and centers die
  first.
- Each portrait and panel shows its own year from the side that was asked for, with the right colors
  and textures.
- The chart agrees with the table and the story.
- The saved CSV files begin with a byte-order mark.
- Chromium shows the poster at full width and prints it on one page (test/poster.py).

To check all of this, run `stet prove --thorough` and then `stet test --thorough --scripts`. A module's
tests lie beside it, and those of the whole command are in src/main.tests and src/command_tests/.
[NOTES.md](NOTES.md) has the program's finer rules.

## Limits
**Options.** Ages are from 0 to 10000. A comma always separates two of them, so `1,000` is years 1
and 0. The size is from 5 to 300 cm, and the largest takes about two minutes. The width is from 16 to
6000 pixels, and the largest takes about 3 GB of memory. An option that's given twice is refused, even
with the same value.

**Lists and stories.** They must be UTF-8, and any other file is refused at the line of its first bad
byte. A row below the header whose cells are all blank is skipped, though it counts for line numbers.
A column whose heading and cells are all blank is ignored, and anything under a blank heading is
refused. A lichen can't be called Bare rock or Dead crust, and its name can't have a semicolon or a
control character.

**Slow lichens.** If a lichen's growth times its lifespan is 2 mm or less, it may stay as specks, since
a patch is about that wide. Each such lichen gets a warning on standard error, and the run goes on. One
just over that limit gets no warning, but may still stay as specks, as may a damp lover that's planted
on the sunny summit.

**Saved files.** A run replaces the files that it writes, but is refused if one of those is its own
list or story. It never removes other files, such as portraits of other ages, even if they show another
boulder. A run that's stopped may leave a mix of old and new files. Both CSV files begin with a UTF-8
byte-order mark, so that Excel shows accented names properly.

**Exit codes.** The exit code is 2 for a bad option, species list or story. It's 1 if something
couldn't be saved, and the folder may then hold a mix of new files and earlier ones.
