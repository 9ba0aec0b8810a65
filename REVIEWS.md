# Reviews

## 2027-01-08, at 009830f

Two bugs, both in how words are laid out. I found no wrong count, group, ranking or suggestion for the files as they were read, and no panic.

### What I tried
- 4,000 random runs, with and without `--brief`, against a model of my own: uneven times, holes, ties, a limit equal to a reading, and hours and performances at the edges. The rows, counts, suggestions, lines under the heading, rankings and strays all agreed. Each forecast was in one panel, panels differed more than within, and `--brief` left the header, panels and legend the same.
- Odd files and options: byte-order marks, line ends, quotes, other encodings, markup and control characters in names, odd numbers and times, the years 0 and 9999, and files that were doubled, swapped or cut short.
- `--out` through links and onto an input, a full disk, and the program piped into itself.
- Size: 50 forecasts of 14,400 readings take 0.2 s, 1,000 of 360 take 1.2 s, and 3,000 of 48 take 24 s.
- Pictures in Chromium, with Liberation Sans standing in for Helvetica, and the limits that README.md and NOTES.md name.

### Bugs
**1. In the ranking, a long name in capitals is printed over its score.**

    time,ECMWF_MEMBER_01,ECMWF_MEMBER_02,ECMWF_MEMBER_03,ECMWF_MEMBER_04,ECMWF_MEMBER_05
    2027-07-17 10:00,5,6,7,8,9
    2027-07-17 11:00,5,6,7,8,9
    2027-07-17 12:00,5,6,7,8,9

Run that with any schedule and `--limit 15`, and look at the picture.
- Right: the first three rows can be read as members 03, 02 and 04, with 67%, 50% and 50%. The ranking is what SPEC.md asks for, and a shortened name keeps its end so that forecasts can be told apart.
- Seen: in each of those rows, the name's last digit and the score's first are on top of each other, so that neither can be read with certainty. With fifty names like ECMWF_ENS_MEMBER_07, that happened in every row but the strays', whose names ran into the word "stray". `wind_speed_member03` and `ECMWF_ENS_03` fit.

**2. With the unit spelled out, the end of a caption is hidden.** This one is minor.

    tmp/main examples/forecasts.csv examples/performances.csv --limit 15 \
      --from "2027-07-17 12:15" --unit "kilometres per hour"

- Right: Group A's caption can be read to its end, "from the rest by 5.15 kilometres per hour or more", since "or more" is what makes the figure true.
- Seen: it runs into the plot, and a performance's shading covers it from the middle of "more". So it does with "metres per second", if a performance is at the left edge.

### For the owner to decide
The first two can make a dangerous day look clear. Both files are valid CSV, so I don't count them as bugs.

1. **Ditto marks in a schedule swallow a performance.** The two quotes below make one cell, in a column that's ignored, and Brass's line is inside it. With one forecast of 5, 5 and 20 at 10:00, 11:00 and 12:00, Brass is over a limit of 15. But `--brief` gives no rows and "2 clear performances are not listed", and exits with 0. Should a cell that runs over several lines be refused, or warned of?

       name,start,end,stage
       Opening,2027-07-17 10:00,2027-07-17 10:15,Main
       Choir,2027-07-17 10:30,2027-07-17 11:00,"
       Brass,2027-07-17 11:30,2027-07-17 12:00,"

2. **A forecast file that's cut short in its last number is accepted.** With a last reading of 16.4 cut to 1, a performance went from "1 of 3" to "0 of 3", with no warning. The only sign is the missing line end. Should that be refused, or warned of?

The rest are limits that README.md or NOTES.md already names.

3. **A storm whose hour varies can share a panel with the calm forecasts.** Ten forecasts were a steady 5, and ten reached 22, each at a different hour. The headline was "no distinct groups", and the central line peaked at 5. The storms were drawn as strays, and counted.
4. **A lone squall can be the central line,** and not only widen the band. Of five forecasts, steady at 5, 6, 7, 8 and 9 for ten readings, the third had one reading of 25. It was "Most central", with "0 strays", though no other had a storm.
5. **A calm day in coarse readings is often split.** Of 100 made-up calm days, with fifty forecasts in whole m/s converted to knots, 69 were said to tell different stories. Splits by curves have no least difference either: five forecasts of 5, 5, 5 and five of 5, 5.001, 5.01 "tell 2 different stories", which differ by "0.00 m/s or more".
6. **A row at risk can have no slot and no storm in the picture.** A performance that starts at `--to`, with a storm just after, reads "3 of 3" above a flat, calm panel, and its slot has no width. Nothing on the chart says that the wind is outside the hours.
7. **One all-day entry blocks every suggestion.** With a market listed for all of the hours, a performance at "3 of 3" was told "no calmer slot", though four hours were calm.
8. **99.9 is read as a wind.** If it's a code for a missing reading, it's counted as over the limit, and stretches the speed axis.

## 2027-01-08, a second review, at 68923b7

One new bug, a minor one of layout. I found no wrong figure and no panic. The code hasn't changed since the review above, so its bugs and questions are still open.

### What I tried
I looked where that review didn't, and read the earlier tickets for rules that the program might have lost.
- The width of words: 400 generated charts in Chromium, with Liberation Sans for Helvetica, and each piece of text measured against every other. They had ten styles of name, four units, 5 to 100 forecasts and 6 hours to 16 days. The bug below was the only overlap, in 8 of them. I also looked at ten panels with holes, and at performances named in capitals, Hebrew and emoji.
- One change at a time, on 300 sets in whole numbers, of which 148 were split. Shuffling the columns, running time backwards, and moving the dates while adding 3 to every speed never changed the groups. Converting to km/h did in 18, as README.md's step of 1 "in the file's unit" allows.
- Known answers: an afternoon storm and an evening one, 25 forecasts each, got two panels in 198 of 200 sets. The example kept its two with a calm or in-between forecast added.
- Input: lone CRs, stray and unclosed quotes, 24:00, the wrong year, tiny and negative readings, odd spellings of each number option, the largest `--max-step` and `--changeover`, and `--out` onto an input by a hard link or through standard input.
- `--suggest` at size: 600 performances take 0.1 s, and 200 over 16 days of readings a minute apart take 0.9 s.

### Bugs
**1. One stray's name is printed over the number in another's.** This is minor, and is in the panel, not the ranking.

    time,ECMWF_ENS_01,ECMWF_ENS_02,ECMWF_ENS_03,ECMWF_ENS_14,ECMWF_ENS_15
    2027-07-17 10:00,5,5,5,5,5
    2027-07-17 13:00,5,5,5,5,5
    2027-07-17 14:00,5,5,5,20,5
    2027-07-17 15:00,5,5,5,5,20
    2027-07-17 16:00,5,5,5,5,5
    2027-07-17 19:00,5,5,5,5,5
    2027-07-17 22:00,5,5,5,5,5

Run that with any schedule and `--limit 15`, and look above the two peaks.
- Right: each name that's drawn can be read, or one is left off, as it is when the peaks are nearer. A shortened name keeps its end so that forecasts can be told apart, and the last two tickets say that no words may overlap.
- Seen: the dots that begin "…WF_ENS_15" are on top of the "14" of "…WF_ENS_14", and their white edge rubs out the lower half of both digits. With names like ensemble_member_14, part of the last digit is lost.

### For the owner to decide
Each of these follows the tickets and NOTES.md, so I don't count them as bugs. All use `--limit 15`, on 2027-07-17.

1. **"Outside these hours" can be said of a performance at risk that's inside the only hours on the chart.** One forecast reads 20, 5 and 5 at 12:00, 15:00 and 18:00. Brass is from 12:15 to 12:45, and is "1 of 1" in the full chart. Tides is from 15:30 to 16:00. With `--from` 14:00, `--to` 17:00 and `--brief`, the header says 12:00 to 18:00, above "1 clear performance is not listed" and "1 other performance is outside these hours". The storm is drawn, with no performance shaded under it. Someone who only sees the chart would take it that nothing from 12:00 to 18:00 is at risk. In the same way, "no calmer slot" can stand above calm, free hours that weren't searched. Should the chart give `--from` and `--to`?
2. **A column for the mean becomes the central line.** Every column after the time is taken as a forecast. With a as 5, 20, 5, 5, 5, b and c the same storm one and two readings later, and `mean` as 5, 10, 10, 10, 5, the caption is "Most central: mean", which "peaks at 10 m/s". That's the flattened storm that SPEC.md sets out to avoid. The mean won in 46 of 50 generated sets of fifty storms. Should such a column be refused, or README.md warn of it?
3. **A "calmer" slot can have twice the wind.** Hourly from 10:00, one forecast reads 30, 30, 15.1, 15.1 and another 5, 5, 15.1, 15.1. With `--suggest` over those hours, a performance from 12:00 to 13:00 is told "move to Sat 17 Jul, 10:45 to 11:45: 1 of 2". That trades two forecasts of 15.1 for one of 30. Should it matter how far over the limit they are?
4. **One wild forecast can hide two plain stories.** Add a forecast that's a steady 50 to the example, and "2 different stories" becomes "no distinct groups". A steady 40 leaves them apart, though it's enough to merge two groups of five. A column of wind directions does it too. The other forecasts' counts don't change. Should a stray count when groups are judged?
