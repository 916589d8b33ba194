# Reviews

## 2027-01-08, after planting was added (c39d6c0)
No bug was found.

### For the owner to decide
Both are as README.md or NOTES.md says, but could spoil a display.

1. **A late planting often fails.** It doesn't take on a living colony that its lichen can't overgrow,
   which the ticket doesn't give as a reason. This is NOTES.md's open question. With the built-in list,
   `--size 30` and seeds 1 to 40, `150,plant,Rock shield` failed 17 times and `150,plant,Map lichen`
   34 times, for a living colony or dead crust. The line doesn't say which. A scrape of one side may
   not clear the way, since the summit lies on the ragged edge: with the defaults and Rock shield
   planted in year 0, a north or west scrape in year 20 let Map lichen take, and a south or east one
   didn't. Should a planting always take on living ground, or should its line say why it failed?
2. **A planted damp lover stays a speck, with no warning.** The summit is sunny, and warnings go only
   by growth and lifespan. With the defaults, `0,plant,Salted shield` holds 1, 8 and 9 patches in years
   40, 90 and 160, and is gone by 300. Dust lichen does about the same, and so do both on seeds 2 and 3.
   Rock shield holds 858 by year 40. Should such a planting get a warning?

### What was tried
- 600 random lists and stories through the built program, with 1,050 plantings that took and 1,251
  that failed, often in one year with other events or 8 or 9 years after one. The two tables, the
  printed lines and the poster agreed. Dropping the failed plantings or choosing other ages changed no
  table or portrait, and dropping any event changed no earlier table.
- About 70 odd files and options: line endings, quotes, repeated columns, hard spaces, accents, markup
  and emoji in captions, names like formulas, and extreme rates, lifespans and seeds.
- A story cut short at every byte, piped in, or linked to a file that the run saves; cover.csv as a
  story; two runs into one folder; and a full standard output. No input was overwritten.
- A planted Rock shield spread on each of 1,500 boulders. A new planting didn't show in 7 of 240 views.
  Two of those were followed, and in both it showed by year 5.
- A poster with all five events, in Chromium. With `--ages 0` there's no chart, so events are listed
  but not marked.
- A planting in each of 10,000 years (63 s), 150 separate shades (8 s), and a story at 300 cm (97 s,
  1.2 GB). The largest width wasn't tried.

## 2027-01-08, a second look, where the first didn't (9c3f613)
No bug was found.

### For the owner to decide
None of these breaks a stated rule, but each could trouble a user.

1. **Some files that a spreadsheet saves are refused.** A Windows-1252 list with `Lécanore`, or a story
   with the caption `The farmer’s fire`, gets "it isn't UTF-8 text", with no line or advice. README.md
   doesn't ask for UTF-8. An empty last column with no heading is refused too. So is `Sun` under `likes`,
   though a story's words match in any case. Should these be accepted?
2. **Two slips in the options pass without a word.** `--story a.csv --story b.csv` plays only b.csv,
   and `--ages 1,000` shows years 0 and 1. Should they be refused?
3. **A lichen just over the warning's limit still stays as specks.** Alone on the default boulder, one
   that likes either and grows 0.021 mm a year holds 0.2% in year 3000, and no colony has over 9
   patches. At 0.03 it holds 0.8%. Neither gets a warning. Should the limit be higher than 2 mm?
4. **A greater width can make the poster's portraits coarser.** They're 1000 pixels wide with
   `--width 1000`, 512 with 1024, and 800 with the default of 1600. Should they keep more detail?
5. **The poster opens too small to read.** Chromium fits its whole height in the window, so with
   README.md's story the figures and captions are about 6 pixels high at 1920 by 1080, and more ages
   shrink them further. Should it fill the width and scroll?
6. **A run that's stopped can leave two boulders in one folder.** A run with `--seed 2`, killed halfway,
   left two of its portraits beside seed 1's other two, tables and poster. README.md warns of such a
   mix for a failed save, and advises a folder for each boulder. Is that enough?
7. **Two rows can look as if they had one name.** `Bare rock` with a hard space, or with two spaces, is
   accepted as a lichen. Should spaces inside a name count as one when names are matched?

### What was tried
- The largest width (132 s, 3.0 GB), a portrait in each of 301 years (4 minutes, and a poster of 579 MB
  that Chromium still opened), 300 lichens (9 s), and seven fast ones that all overgrow each other (49 s).
- 100 random lists against builds from before stories and before plantings, for NOTES.md's rules 12 and
  20, and on one core against four. All agreed, and each chart's bands matched its table.
- 1,624 boulders from 5 to 150 cm under one fast lichen. No patch was left out of reach.
- 60 random lists with a fire or a scrape written twice, a smog cut into two spans, and a shade cut into
  sides and spans. No table changed. Fires on two opposite sides had the same losses as one on the whole
  boulder, though in 4 lists the regrowth then differed, which no rule forbids.
- Spores over 10,000 years: 24, 67 and 170 colonies a square meter a century, near NOTES.md's figures.
  In 3,000 years of the built-in list, no colony was seen older than 4.31 lifespans.
- Five posters measured in Chromium, also in the wider DejaVu Serif, with long, capital and Cyrillic
  captions, 31 ages or 300 lichens. No text overlapped or ran off. Georgia and Japanese fonts weren't
  there to try.
- About 50 odd files and options: other encodings and separators, stray carriage returns, decimal
  commas, and characters that XML forbids. Also a list replaced during a run, and a folder in the way
  of an output.
