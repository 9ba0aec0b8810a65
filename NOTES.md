# Notes

## Open questions about the spec
None.

## Rules that must always hold
1. The central line is one of the forecasts that I gave, and none in its group lies between pairs of the others more often.
2. The band holds the central half of its group, all the way along.
3. Every forecast belongs to exactly one group.
4. Groups are drawn separately only when they differ more from each other than within themselves, however they were found.
5. Every forecast that goes over the limit during a performance is counted, stray or not, and no other is.
6. A performance that the forecasts don't cover, or that has any moment in a hole, is never shown as clear.
7. Holes and `--max-step` change no count, group or ranking.
8. Shortening never gives two forecasts the same label.
9. Marks that mean different things look different, every kind of mark is visible, and the legend says truly what each is.
10. Whichever of the suggestions I take, each moved performance is wholly covered, has just the count promised, and keeps the changeover from every other.
11. Choosing the hours never changes a listed performance's count, or whether it's shown as clear.
12. Readings that aren't drawn change no group, ranking or band.
13. Every performance in the file either has a row, or is counted in exactly one line under the heading.
14. `--brief` changes no count, no suggestion and nothing in the panels.
15. If a schedule is accepted, each filled line below its header is exactly one performance.
16. No words on the chart are printed over other words, or hidden, in Helvetica or Arial.

## Other rules
- A forecast is scored within its own group. Touching one of a pair counts as lying between them. Of equal scores, the earlier column ranks first.
- A calm hour counts as much as a stormy one in a score, so the central forecast can have one of its group's weaker storms, and a forecast with a lone squall may rank in the central half and widen the band.
- The wind between two readings is the straight line that the chart draws, so a short performance between two readings can still be over the limit.
- Times may be unevenly spaced. In scores and differences, a reading counts for the time that's nearer to it than to another.
- The central half rounds up. A paler band holds all but the strays.
- A stray is at some time more than 1.5 widths outside the band, where the band counts as at least its average width over the readings, rounded down to a thousandth. One of the central half is never a stray, and fewer than five forecasts have none.
- Two forecasts differ by the root mean square of the difference in their speeds, rounded down to a thousandth.
- A group takes at least five forecasts, and a tenth of them all. Groups are drawn largest first, on shared axes. Of the two sides of a split by peaks, the one with the first column comes first if they're the same size.
- Groups are first sought by their curves. The *closest* two forecasts from different groups have to differ more than two from either group do on average, and the captions give that least difference. They round it down to a hundredth, and the difference within the group too. Forecasts too few for a group join the one that's nearest on average. Splits are found by merging the two clusters that are closest on average, again and again. Of those that pass, the first with the most groups is drawn.
- Peaks are tried only when that finds no groups, and never within a group. The forecasts are ordered by their peaks (highest readings), and cut at the widest step between neighbours that leaves enough for a group on both sides. Of equal steps it's the lowest, and no other cut is tried. The sides are groups just when both of these hold for each side, where equal isn't more:
  - The step is more than 1, in the file's unit, and more than the average difference between two of the side's peaks.
  - Two forecasts from different sides differ more on average than two within the side do. The captions give that average across the sides, as "from the rest by about 6.78 m/s".
- A speed equal to the limit doesn't exceed it. A performance includes the moments at which it starts and ends.
- A performance that the forecasts only partly cover shows "at least" its count, or "unknown" if that's 0. One that they don't cover shows "unknown".
- Neighbouring readings more than `--max-step` minutes apart, 180 by default, leave a hole, strictly between them. A performance with any moment in one shows "at least 1 of 3: hole in the readings", or "unknown: hole in the readings" if its count is 0. One that also runs outside the forecasts shows "only partly forecast".
- The legend explains a hole's mark or a suggested slot's only if one is drawn, in a second row.
- Slots are drawn to scale, so one minute on a two-week axis has no visible slot, though its count is shown.
- The hours include both of their ends, so a performance that ends at `--from` or starts at `--to` is listed. Those left out are counted under the heading, which is "No performances" if that's all of them.
- `--brief` drops the rows of the clear performances: those that are wholly covered, with no forecast over the limit. If there are any, a line under the heading counts them, above the line for those outside the hours. One that's outside the hours is only counted as that. The heading stays "Performances" even if no row is left.
- The hours are refused if `--from` isn't before `--to`, or if they share at most one moment with the time from the first reading to the last. Hours inside a hole are accepted. A mistake in either file is reported even if it's outside the hours.
- A suggested slot has its performance's length, starts on a quarter hour, lies within the hours and is wholly covered. It leaves the changeover from every other performance's present time, listed or not, and from every slot already suggested. It may overlap its own performance's present time, and with a changeover of 0 it may start as another ends.
- The highest count is served first, and equal counts in the order listed. Each gets the slot with the fewest forecasts over the limit, then the nearest start, then the earlier, but only if that's fewer than its present count, or than the number after "at least". Otherwise its row says "no calmer slot". A row with no forecast over the limit adds nothing, even if it's "unknown".
- `--suggest` is refused without both hours, and `--changeover` without `--suggest`.
- A forecast's long name is shortened to its end. If another name in the file has that ending, the label begins with "#" and its place among the forecasts, from 1, as in "#4 …member_01", in no more room. If that's the very name of another forecast, it's cut shorter still. A label has less room in bold, or beside "stray" or a wider score, so one forecast's labels can differ in length. If its place leaves no room for any of its end, only the place tells it apart.
- A performance's row gives the day that it ends only if it lasts 24 hours or more.
- A reading is from 0 to 998.999, after any more decimal places are rounded up, so that codes such as -999 and 999 are refused, as a blank is. The message names the line and the forecast. The limit is from 0 to 999.999, and is refused if it has more than three decimal places.
- About the first 16 digits of a reading count, so 15.0000000000000001 is read as 15.
- Times are whole minutes, and may have a T in place of the space. One with a zone is refused. Clock changes aren't known, so across one, write both files in UTC.
- Forecasts need different names, and at least two times. Performances may overlap, are listed by their starts, and may have other columns, which are ignored. A second column named name, start or end is refused.
- A line is filled if any of its cells has more than spaces in it, and other lines are skipped. A lone CR in a quoted cell counts as a line end, so that cell is refused.
- The warning that the forecasts may be cut short is given as soon as they're accepted, even if their last row is outside the hours, or the run then fails. Lines after the last row that aren't filled need no line end.
- `--out` is refused if it's one of the inputs, and is written whole or not at all.
