# windbox

windbox helps a festival's meteorologist judge which performances the wind puts at risk. It takes dozens of alternative wind forecasts and the stage's schedule, and draws one SVG picture.

The top of the picture counts the forecasts that exceed the stage's wind limit during each performance, and can suggest calmer slots. Below that is a box plot of the whole forecasts. Averaging them would flatten a storm whose timing varies, so windbox ranks each curve by how often it lies between pairs of the others. It draws the most central one, a band that holds the central half, and any strays. If the forecasts tell different stories, each group gets its own panel and ranking.

## Running it

Run this from the project's folder, and open tmp/chart.svg in a browser. It plans one day, from noon until the stage closes.

    stet build
    tmp/main examples/forecasts.csv examples/performances.csv --limit 15 \
      --from "2027-07-17 12:00" --to "2027-07-18 01:00" --suggest --out tmp/chart.svg

In this made-up example, 30 forecasts have an afternoon storm and 20 have an evening one. Their average, drawn as a dotted line, never reaches the limit. Yet 26 of them exceed it during one performance, and 20 during another. The chart offers "move to Sat 17 Jul, 13:45 to 15:15: 17 of 50" for the first, and moves the closing parade by a quarter of an hour, to where none is over. The morning's choir is outside the hours, so it has no row.

Only the two files and `--limit` are required. Without `--out`, windbox prints the picture. It exits with 1 for a mistake in a file, 2 for a wrong option or a file that it can't read, and 3 if it can't write the picture.

## The two files

Both are CSV files, and use the same clock, with no time zone. The forecasts have a row for each time, in order, and a column for each forecast:

    time,m01,m02,m03
    2027-07-17 10:00,5.2,6.1,4.8
    2027-07-17 12:00,5.9,16.4,7.3

The schedule has a row for each performance:

    name,start,end
    Harbour School Choir,2027-07-17 10:30,2027-07-17 11:30

Some things are refused, since they could hide a storm:

- A reading that's blank, negative, or 999 or more is refused, since it stands for a missing one.
- A forecast whose name ends in "mean", "median", "average" or "avg", in any capitals, is refused, since an average would usually become the central line. Remove it, or rename it if it's a real forecast.
- In either file, a cell that runs over more than one line is refused, even in a column that's ignored. Two stray quotes, such as ditto marks, would otherwise make one cell and hide the rows between them. A real note of several lines is refused too, so put it on one. Within a line, a quoted cell may hold commas and doubled quotes.

If the forecasts' last row has no line end after it, a warning on standard error says that the file may be cut short, since 16.4 that's cut to 1 is still a reading. Whole files can end that way too, so the chart is the same, and the exit code is 0.

## Reading the chart

Each performance has a row, with a box on the time axis and a count such as "26 of 50". The wind between two readings is taken as a straight line, so a short performance between them can still be over the limit. A performance is *clear* if the forecasts cover all of it and none goes over the limit.

Neighbouring readings more than 180 minutes apart leave a *hole*, which is marked in every panel. For six-hourly forecasts, pass `--max-step 360`. A performance with any moment in a hole, or outside the forecasts, is never shown as clear. It reads "at least" its count, or "unknown" if that's 0.

Groups are first sought by their whole curves. If that finds none, windbox looks for a wide step between the forecasts' peaks, so that a storm which may not come at all is drawn apart from the calm forecasts. The counts don't depend on the panels.

A forecast's long name is shortened to its end. If another forecast's name ends that way too, the label begins with its place among the file's forecasts, as in "#4 …member_01". A performance's long name keeps its start. A stray's name is left off its panel if another is in the way, and is still in the ranking.

## The options

**`--from` and `--to` choose the hours,** so that a storm on another day doesn't decide the groups. Either can be left out. The chart is drawn from the last reading at or before `--from` to the first at or after `--to`, as a file of just those rows would be. A performance is *within* the hours if it shares a moment with them. Those *outside* have no rows, and a line under the heading counts them. The header gives the times that are drawn, and below them the chosen hours, as you gave them.

**`--suggest` looks for calmer slots,** and needs both hours. It takes each performance within the hours that has a forecast over the limit, highest count first, and looks for a slot with fewer. A slot starts on a quarter hour, lies within the hours and is wholly covered by the forecasts. It's the calmest that's free, and then the nearest. If there's none, the row says "no calmer slot".

**`--changeover` keeps the stage free around a slot.** A slot leaves that many minutes, 15 by default, between itself and every other performance in the file, and every other suggestion. So you can take any of the suggestions and leave the rest.

**`--brief` makes a shorter chart,** for a meeting. The clear performances get no rows, and one line under the heading stands for them, as in "55 clear performances are not listed". One that reads "unknown" keeps its row. The counts, the suggestions and the panels are the same, and the panels still shade a clear performance.

**`--unit knots` changes the labels** from m/s, and converts nothing. Captions wrap around a long unit, which is shortened above the speed axis.

## Limits

**The files**

- Only its name marks a column as an average, and **every other column after the time is taken as a forecast.** So remove a maximum or a wind direction by hand. One wild column can hide the groups.
- 99.9 is a possible wind and is read as one, so check a file that may use it as a code.
- A file that's cut short just after a line end gets no warning, and nor does a schedule that's cut anywhere.
- Counts, groups and rankings still follow the straight line across a hole.

**Counts and suggestions**

- Counts come from the whole file, so a performance that runs past the hours may be at risk from wind that isn't drawn.
- **A "calmer" slot has fewer forecasts over the limit, and may have stronger wind.** A slot where one forecast reaches 30 is calmer than a time when two reach 15.1. It may still be at risk, so read its count, and look at the panels.
- Suggestions treat the schedule as one stage. So an all-day entry, such as a market, blocks the other performances' suggestions.
- No suggestion uses the time that another move would free. Make the moves that you want, and run it again.

**Groups and rankings**

- A storm whose hour varies very widely may still share a panel with the calm forecasts. So may one whose hour varies less, if the curves give some other group, since the peaks then aren't tried.
- A step between peaks has to be more than 1, in the file's unit, so that rounding to whole numbers doesn't make one. Coarser readings, such as whole m/s converted to knots, may still split a calm day.
- Calm hours count as much as stormy ones in the ranking. So the central line may have one of its group's weaker storms, and a forecast with a lone squall may rank in the central half, or even be the central line. That forecast then widens the band, and isn't drawn as a stray.

**Words**

- Words are kept apart by their widths in Helvetica or Arial, for the Latin, Greek and Cyrillic alphabets. If your viewer has neither font, and uses a wider one, words may still touch or overlap.
- So may words in other alphabets, and emoji, whose widths are only guessed. The guess is generous, so such a name may be shortened more than it needs.

## What's proved

A proof covers every possible input, while a test tries some. The proofs are about the figures that the picture is drawn from, in any run that finishes. They start from the forecasts and performances as they were read, with speeds rounded up to a thousandth. Reading the files and options, and drawing the figures, are only tested, but for the parts named below.

**The hours**

- The drawn readings are just the rows from the last at or before `--from` to the first at or after `--to`. The groups, rankings and bands depend on those rows alone.
- A performance counts as within the hours just when it shares a moment with them, and the number outside them is right.

**The panels** are judged by the drawn readings.

- Every forecast is in exactly one panel, and the panels hold nothing else.
- If there are several panels, each has at least five forecasts and a tenth of them all. Two forecasts from different panels differ more on average than two from either panel do. The difference is the root mean square of the gap between their speeds.
- Each central line is one of the given forecasts, and none in its group lies between pairs of the others for longer. That's judged at the readings, and each reading stands for the time nearest to it.
- Each ranking has its group's forecasts once each, with their exact scores, highest first. Turning a score into the percentage that's shown is only tested.
- Each band holds the higher-scoring half of its group at every reading, and is no wider.
- Each of a group's forecasts is within the paler band, or is a stray. A stray always belongs to the group, and leaves its band.

**The counts**

- A performance's count is exactly the number of forecasts, strays included, that are over the limit at some minute of it. The wind between two readings is taken as a straight line.
- Each panel's share of a count is exact too, and the shares add up to the count.
- A performance is rightly marked as wholly covered, meeting a hole, partly outside the forecasts or wholly outside them. Wholly covered means that each of its minutes has a reading, or is between two that are at most `--max-step` minutes apart.
- Counts and cover come from the whole file, so the hours change neither a count nor whether a performance is clear.
- `--max-step` changes no group or ranking, and no count for a performance at its scheduled time.

**The suggestions**

- A suggested slot has its performance's length, starts on a quarter hour, lies within the hours and is wholly covered. Its count is exact, and lower than at the scheduled time.
- It keeps the changeover from every other performance, within the hours or outside them, and from every other suggestion.
- With `--suggest`, each performance within the hours whose count is above 0 gets a slot or "no calmer slot", and the others get neither. "No calmer slot" is only said if every calmer slot is too near another performance or a suggestion.

All of those are claimed on `Outlook.new`, or on the functions that its claims name.

**Smaller parts.** These five are each proved of one part of the program. That the rest uses the part rightly is only tested.

- No forecast that's read from a file has a reading of 999 or more (`input.parse_ensemble`). That such a file is refused, and that lower readings are read as they're written, is only tested.
- Where groups are found by their curves, even the closest two forecasts from different groups differ more than two from either group do on average (`grouping.split`).
- The search for one performance's slot finds the calmest that's free, then the nearest, then the earlier (`Planner.best_slot`).
- A performance's box gets the clear look just when it's wholly covered and no forecast is over the limit. If it isn't wholly covered, the words for its count begin with "at least" or "unknown" (src/risk_view.stet).
- Each performance within the hours gets a row, except that with `--brief` the clear ones get none. The rows and the two numbers under the heading add up to all the performances (`risk_view.draw`). This covers which rows are asked for. That each reaches the page, in order and with its own count and suggestion beside it, is only tested, as are the words under the heading.

## What's only tested

- **Finding the groups that are there.** A program that never split anything would pass the proofs. So both searches, by curves and by peaks, are compared with a slow model that shares no code with them. Stories that are plainly apart have to get different panels, and peaks that are only a rounding apart mustn't split.
- **Who gets which slot.** The order in which performances are served, and so the slot that each gets, is compared with a slow model that goes minute by minute.
- **The smaller choices,** on generated sets: which forecasts are strays, that the paler band is no wider than it should be, the order of equal scores and of panels, and the differences that a caption gives.
- **The drawing.** Generated charts are read back from their SVG. Each line and band is measured by its own panel's axes, and the chosen hours, holes, captions, rankings, counts, shares and suggestions are compared with the figures above. No label can be read as another forecast's, a stray's is beside its own curve, and a caption's "or more" is true.
- **That words can be read.** On generated charts, with names and units of any width, every word is measured by Helvetica's widths. None may crowd another, have a mark drawn over it, or leave its block or the page. Each style of words has to be drawn in the size and weight that it's measured in. A shortened forecast's name has to keep its end, and a wrapped caption all its words. A script also has Chromium measure charts with accents, Greek and Cyrillic, and is skipped on a machine without it.
- **The brief chart.** Generated ones are compared with the full chart. The rows that stay have the same order, words and marks, and close up. The lines under the heading count the rest, and the header, panels and legend are the same.
- **The looks.** On a chart with every kind of mark and ten groups, each shape's look is worked out from the style sheet. Each has to show on white paper, differ from the marks that it could be taken for, and match its sample in the legend. That doesn't check whether one shape hides another, or is too narrow to see.
- **Reading and saving.** The command is run on generated files and on bad ones, with good and bad options, and with a failing disk. In generated schedules with quotes among their notes, each filled line has to be one performance, or the file refused. A forecast file that's cut at any byte within a row has to be refused or warned of. A script runs the built program on 500 forecasts, and times the suggestions for sixty performances over ten days.

Overflow, indexes and the order of the times are checked at run time.

## Working on it

NOTES.md has the rules that must always hold, and the smaller choices made where SPEC.md is silent. To read the code, start at src/outlook.stet, which works out the figures, and src/chart.stet, which draws them.

A subject's tests are together in src/, beside its module: hours.tests has the chosen hours, slots.tests the suggestions and coverage.tests the holes. Four subjects have no module, and are in brief.tests, cut_short.tests, style.tests and words.tests. The tests' helpers are in src/helpers/. To check a change, run `stet prove --thorough`, and then `stet test --thorough --scripts`.
