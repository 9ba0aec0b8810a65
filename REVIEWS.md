# Reviews

## 2027-01-08, at 009830f

Two bugs, both in how words are laid out. I found no wrong count, group, ranking or suggestion for the files as they were read, and no panic.

### What I tried
- 4,000 random runs, with and without `--brief`, against a model of my own: uneven times, holes, ties, a limit equal to a reading, and hours and performances at the edges. The rows, counts, suggestions, lines under the heading, rankings and strays all agreed. Each forecast was in one panel, panels differed more than within, and `--brief` left the header, panels and legend the same.
- Odd files and options: byte-order marks, line ends, quotes, other encodings, markup and control characters in names, odd numbers and times, the years 0 and 9999, and files that were doubled, swapped or cut short.
- `--out` through links and onto an input, a full disk, and the program piped into itself.
- Size: 50 forecasts of 14,400 readings take 0.2 s, 1,000 of 360 take 1.2 s, and 3,000 of 48 take 24 s.
- Pictures in Chromium, with Liberation Sans standing in for Helvetica, and the limits that README.md and NOTES.md name.

### Bugs
**1. In the ranking, a long name in capitals is printed over its score.**

    time,ECMWF_MEMBER_01,ECMWF_MEMBER_02,ECMWF_MEMBER_03,ECMWF_MEMBER_04,ECMWF_MEMBER_05
    2027-07-17 10:00,5,6,7,8,9
    2027-07-17 11:00,5,6,7,8,9
    2027-07-17 12:00,5,6,7,8,9

Run that with any schedule and `--limit 15`, and look at the picture.
- Right: the first three rows can be read as members 03, 02 and 04, with 67%, 50% and 50%. The ranking is what SPEC.md asks for, and a shortened name keeps its end so that forecasts can be told apart.
- Seen: in each of those rows, the name's last digit and the score's first are on top of each other, so that neither can be read with certainty. With fifty names like ECMWF_ENS_MEMBER_07, that happened in every row but the strays', whose names ran into the word "stray". `wind_speed_member03` and `ECMWF_ENS_03` fit.

**2. With the unit spelled out, the end of a caption is hidden.** This one is minor.

    tmp/main examples/forecasts.csv examples/performances.csv --limit 15 \
      --from "2027-07-17 12:15" --unit "kilometres per hour"

- Right: Group A's caption can be read to its end, "from the rest by 5.15 kilometres per hour or more", since "or more" is what makes the figure true.
- Seen: it runs into the plot, and a performance's shading covers it from the middle of "more". So it does with "metres per second", if a performance is at the left edge.

### For the owner to decide
The first two can make a dangerous day look clear. Both files are valid CSV, so I don't count them as bugs.

1. **Ditto marks in a schedule swallow a performance.** The two quotes below make one cell, in a column that's ignored, and Brass's line is inside it. With one forecast of 5, 5 and 20 at 10:00, 11:00 and 12:00, Brass is over a limit of 15. But `--brief` gives no rows and "2 clear performances are not listed", and exits with 0. Should a cell that runs over several lines be refused, or warned of?

       name,start,end,stage
       Opening,2027-07-17 10:00,2027-07-17 10:15,Main
       Choir,2027-07-17 10:30,2027-07-17 11:00,"
       Brass,2027-07-17 11:30,2027-07-17 12:00,"

2. **A forecast file that's cut short in its last number is accepted.** With a last reading of 16.4 cut to 1, a performance went from "1 of 3" to "0 of 3", with no warning. The only sign is the missing line end. Should that be refused, or warned of?

The rest are limits that README.md or NOTES.md already names.

3. **A storm whose hour varies can share a panel with the calm forecasts.** Ten forecasts were a steady 5, and ten reached 22, each at a different hour. The headline was "no distinct groups", and the central line peaked at 5. The storms were drawn as strays, and counted.
4. **A lone squall can be the central line,** and not only widen the band. Of five forecasts, steady at 5, 6, 7, 8 and 9 for ten readings, the third had one reading of 25. It was "Most central", with "0 strays", though no other had a storm.
5. **A calm day in coarse readings is often split.** Of 100 made-up calm days, with fifty forecasts in whole m/s converted to knots, 69 were said to tell different stories. Splits by curves have no least difference either: five forecasts of 5, 5, 5 and five of 5, 5.001, 5.01 "tell 2 different stories", which differ by "0.00 m/s or more".
6. **A row at risk can have no slot and no storm in the picture.** A performance that starts at `--to`, with a storm just after, reads "3 of 3" above a flat, calm panel, and its slot has no width. Nothing on the chart says that the wind is outside the hours.
7. **One all-day entry blocks every suggestion.** With a market listed for all of the hours, a performance at "3 of 3" was told "no calmer slot", though four hours were calm.
8. **99.9 is read as a wind.** If it's a code for a missing reading, it's counted as over the limit, and stretches the speed axis.
