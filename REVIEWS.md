# Reviews

## 2027-01-08, after planting was added (c39d6c0)
No bug was found.

### For the owner to decide
Both are as README.md or NOTES.md says, but could spoil a display.

1. **A late planting often fails.** It doesn't take on a living colony that its lichen can't overgrow,
   which the ticket doesn't give as a reason. This is NOTES.md's open question. With the built-in list,
   `--size 30` and seeds 1 to 40, `150,plant,Rock shield` failed 17 times and `150,plant,Map lichen`
   34 times, for a living colony or dead crust. The line doesn't say which. A scrape of one side may
   not clear the way, since the summit lies on the ragged edge: with the defaults and Rock shield
   planted in year 0, a north or west scrape in year 20 let Map lichen take, and a south or east one
   didn't. Should a planting always take on living ground, or should its line say why it failed?
2. **A planted damp lover stays a speck, with no warning.** The summit is sunny, and warnings go only
   by growth and lifespan. With the defaults, `0,plant,Salted shield` holds 1, 8 and 9 patches in years
   40, 90 and 160, and is gone by 300. Dust lichen does about the same, and so do both on seeds 2 and 3.
   Rock shield holds 858 by year 40. Should such a planting get a warning?

### What was tried
- 600 random lists and stories through the built program, with 1,050 plantings that took and 1,251
  that failed, often in one year with other events or 8 or 9 years after one. The two tables, the
  printed lines and the poster agreed. Dropping the failed plantings or choosing other ages changed no
  table or portrait, and dropping any event changed no earlier table.
- About 70 odd files and options: line endings, quotes, repeated columns, hard spaces, accents, markup
  and emoji in captions, names like formulas, and extreme rates, lifespans and seeds.
- A story cut short at every byte, piped in, or linked to a file that the run saves; cover.csv as a
  story; two runs into one folder; and a full standard output. No input was overwritten.
- A planted Rock shield spread on each of 1,500 boulders. A new planting didn't show in 7 of 240 views.
  Two of those were followed, and in both it showed by year 5.
- A poster with all five events, in Chromium. With `--ages 0` there's no chart, so events are listed
  but not marked.
- A planting in each of 10,000 years (63 s), 150 separate shades (8 s), and a story at 300 cm (97 s,
  1.2 GB). The largest width wasn't tried.
