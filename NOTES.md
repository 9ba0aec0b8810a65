# Notes

## Open questions about the spec
None.

## Rules that must always hold
1. The central line is one of the forecasts that I gave, and none in its group lies between pairs of the others more often.
2. The band holds the central half of its group, all the way along.
3. Every forecast belongs to exactly one group.
4. Groups are drawn separately only when they differ more from each other than within themselves, however they were found.
5. Every forecast that goes over the limit during a performance is counted, stray or not, and no other is.
6. A performance that the forecasts don't cover, or that has any moment in a hole, is never shown as clear.
7. Holes, `--max-step`, the chosen hours and `--brief` change no performance's count, and the groups, rankings and bands depend on the drawn readings alone. The hours never change whether a performance is clear, and `--brief` changes no suggestion and nothing in the panels.
8. Whichever of the suggestions I take, each moved performance is wholly covered, has just the count promised, and keeps the changeover from every other.
9. If a schedule is accepted, each filled line below its header is exactly one performance, which either has a row or is counted in exactly one line under the heading.
10. Marks that mean different things look different, every kind of mark is visible, and the legend says truly what each is.
11. No words on the chart are printed over other words, or hidden, in Helvetica or Arial, and shortening never gives two forecasts the same label.

## Other rules
These are the ones that neither SPEC.md nor README.md gives.

**Rankings and strays**
- A forecast is scored within its own group. Touching one of a pair counts as lying between them. Of equal scores, the earlier column ranks first.
- The central half rounds up.
- A stray is at some time more than 1.5 widths outside the band, where the band counts as at least its average width over the readings, rounded down to a thousandth. One of the central half is never a stray, and fewer than five forecasts have none.

**Groups**
- In the difference between two forecasts, a reading counts for the time that's nearer to it than to another. The difference is rounded down to a thousandth.
- Groups are drawn largest first, on shared axes. Of the two sides of a split by peaks, the one with the first column comes first if they're the same size.
- Splits by curves are found by merging the two clusters that are closest on average, again and again. Forecasts too few for a group join the one that's nearest on average. Of the splits whose closest pairs are far enough apart, the first with the most groups is drawn. The captions give the closest pair's difference. They round it down to a hundredth, and the difference within the group too.
- For a split by peaks, the forecasts are ordered by their highest readings, and cut at the widest step between neighbours that leaves enough for a group on both sides. Of equal steps it's the lowest, and no other cut is tried. The sides are groups just when both of these hold for each side, where equal isn't more:
  - The step is more than 1, in the file's unit, and more than the average difference between two of the side's peaks.
  - Two forecasts from different sides differ more on average than two within the side do. The captions give that average across the sides, as "from the rest by about 6.78 m/s".

**Counts and rows**
- A speed equal to the limit doesn't exceed it. A performance includes the moments at which it starts and ends, and a hole doesn't include its two readings.
- The words after "at least" or "unknown" give the reason: "hole in the readings", "only partly forecast" or "outside the forecast". A performance that both meets a hole and runs outside the forecasts is "only partly forecast".
- A performance's row gives the day that it ends only if it lasts 24 hours or more.
- Performances and suggested slots are drawn to scale, so one minute on a two-week axis can't be seen, though its count is shown.
- Under the heading, the line for the clear performances comes above the line for those outside the hours. One that's outside the hours is only counted as that. The heading is "No performances" only if none is within the hours, even if `--brief` leaves no row.
- The legend explains a hole's mark or a suggested slot's only if one is drawn, in a second row.

**Hours and suggestions**
- The hours include both of their ends, so a performance that ends at `--from` or starts at `--to` is within them.
- The hours are refused if `--from` isn't before `--to`, or if they share at most one moment with the time from the first reading to the last. Hours inside a hole are accepted. A mistake in either file is reported even if it's outside the hours.
- A suggested slot may overlap its own performance's present time, and with a changeover of 0 it may start as another ends.
- Performances with equal counts get their slots in the order of their rows. For a count that begins with "at least", a slot has to have fewer than the number after it.
- `--changeover` is refused without `--suggest`.

**Labels**
- A label that begins with its forecast's place, counted from 1, takes no more room for that. If it would be the very name of another forecast, it's cut shorter still. If its place leaves no room for any of the name, only the place tells it apart.
- A label has less room in bold, or beside "stray" or a wider score, so one forecast's labels can differ in length.

**The files**
- A reading's extra decimal places are rounded up before it's compared with 999, and a refusal names the line and the forecast. About the first 16 digits count, so 15.0000000000000001 is read as 15.
- The limit is from 0 to 999.999, and is refused if it has more than three decimal places.
- Times are whole minutes, may be unevenly spaced, and may have a T in place of the space. One with a zone is refused. Clock changes aren't known, so across one, write both files in UTC.
- Forecasts need different names, and at least two times. Performances may overlap, get their rows in the order of their starts, and may have other columns, which are ignored. A second column named name, start or end is refused.
- A line is filled if any of its cells has more than spaces in it, and other lines are skipped. A lone CR in a quoted cell counts as a line end, so that cell is refused.
- The warning that the forecasts may be cut short is given as soon as they're accepted, even if their last row is outside the hours, or the run then fails. Lines after the last row that aren't filled need no line end.
- `--out` is refused if it's one of the inputs, and is written whole or not at all.
