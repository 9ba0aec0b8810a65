# windbox

Draws box plots of whole wind forecasts, as one SVG picture.

Averaging fifty forecasts flattens a storm whose timing varies. So windbox ranks each whole curve by how often it lies between pairs of the others, and draws the most central one, a band that holds the central half, and any strays. If the forecasts form distinct groups, each gets its own panel and ranking. Above the panels, it counts the forecasts that exceed the stage's wind limit during each performance, and can suggest calmer slots.

Groups are first sought by their whole curves. If that finds none, windbox looks for a wide step between the forecasts' peaks, so that a storm which may not come at all is drawn apart from the calm forecasts. That has limits. A storm whose hour varies very widely may still share a panel with the calm forecasts. So may one whose hour varies less, if the curves give some other group, since the peaks then aren't tried. The step has to be more than 1, in the file's unit, so that rounding to whole numbers doesn't make one. Coarser readings, such as whole m/s converted to knots, may still split a calm day. The counts don't depend on the panels.

The ranking has a limit too. Calm hours count as much as stormy ones, so a forecast with a lone squall may rank in the central half. It then widens the band, and isn't drawn as a stray.

## Running it

This plans one day, from noon until the stage closes:

    stet build
    tmp/main examples/forecasts.csv examples/performances.csv --limit 15 \
      --from "2027-07-17 12:00" --to "2027-07-18 01:00" --suggest --out tmp/chart.svg

In this made-up example, 30 forecasts have an afternoon storm and 20 have an evening one. Their average, drawn as a dotted line, never reaches the limit. Yet 26 of them exceed it during one performance, and 20 during another. The chart offers "move to Sat 17 Jul, 13:45 to 15:15: 17 of 50" for the first, and moves the closing parade by a quarter of an hour, to where none is over. The morning's choir is outside the hours, and isn't listed.

`--from` and `--to` choose the hours, so that a storm on another day doesn't decide the groups. Either can be left out. The chart is drawn from the last reading at or before `--from` to the first at or after `--to`, as a file of just those rows would be, and lists the performances that share a moment with the hours. Their counts still come from the whole file, so one that runs past the hours may be at risk from wind that isn't drawn. The header gives the times that are drawn, and below them the chosen hours, as you gave them.

`--suggest` needs both hours. For each listed performance that has a forecast over the limit, highest count first, it looks for a slot with fewer. A slot starts on a quarter hour, lies within the hours and is wholly covered by the forecasts. It's the calmest that's free, and then the nearest. A calmer slot may still be at risk, so read its count.

**Suggestions treat the schedule as one stage.** A slot leaves `--changeover` minutes, 15 by default, between itself and every other performance in the file, and every other suggestion. So you can take any of them and leave the rest. For the same reason, none uses the time that another move would free: make the moves that you want, and run it again.

`--brief` makes a shorter chart, for a meeting. The clear performances get no rows, and one line under the heading stands for them, as in "55 clear performances are not listed". Clear means that the forecasts cover all of it and none goes over the limit, so one that reads "unknown" keeps its row. Those outside the hours are still counted in their own line. The counts, the suggestions and the panels are the same, and the panels still shade a performance that has no row.

Without `--out`, it prints the picture. `--unit knots` changes the labels from m/s, and converts nothing. It exits with 1 for a mistake in a file, 2 for a wrong option or a file that it can't read, and 3 if it can't write the picture.

The forecasts have a row for each time, in order, and a column for each forecast:

    time,m01,m02,m03
    2027-07-17 10:00,5.2,6.1,4.8
    2027-07-17 12:00,5.9,16.4,7.3

A column whose name ends in "mean", "median", "average" or "avg", in any capitals, is refused, since an average would usually become the central line. Remove it, or rename it if it's a real forecast. Only the name decides, and **every other column after the time is taken as a forecast.** So remove a maximum or a wind direction by hand. One wild column can hide the groups.

A reading that's blank, negative, or 999 or more is refused, since it stands for a missing one. 99.9 is a possible wind and is read as one, so check a file that may use it as a code.

If the forecasts' last row has no line end after it, a warning on standard error says that the file may be cut short, since 16.4 that's cut to 1 is still a reading. Whole files can end that way too, so the chart is the same, and the exit code is 0. That's the only sign that windbox has: a file that's cut just after a line end gets no warning, and nor does the schedule.

Neighbouring readings more than 180 minutes apart leave a hole, which is marked in every panel. A performance with any moment in one is never shown as clear: it reads "unknown", or "at least" its count. For six-hourly forecasts, pass `--max-step 360`. Counts, groups and rankings still follow the straight line across a hole.

A long name is shortened to its end. If another forecast's name ends that way too, the label begins with its place among the file's forecasts, as in "#4 …member_01". A performance's long name keeps its start. Captions wrap around a long `--unit`, which is shortened above the speed axis. A stray's name is left off its panel if another is in the way, and is still in the ranking.

Words are kept apart by their widths in Helvetica or Arial, for the Latin, Greek and Cyrillic alphabets. If your viewer has neither font, and uses a wider one, words may still touch or overlap. So may those in other alphabets, and emoji, whose widths are only guessed. The guess is generous, so such a name may be shortened more than it needs.

The performances have a row each. Both files use the same clock, with no time zone.

    name,start,end
    Harbour School Choir,2027-07-17 10:30,2027-07-17 11:30

In either file, a cell that runs over more than one line is refused, even in a column that's ignored. Two stray quotes, such as ditto marks, would otherwise make one cell and hide the rows between them. A real note of several lines is refused too, so put it on one. Within a line, a quoted cell may hold commas and doubled quotes.

## What's proved

The proofs are about the figures that the picture is drawn from, in any run that finishes. They start from the forecasts and performances as they were read, with speeds rounded up to a thousandth. Reading the files and options, and drawing the figures, are only tested, but for the parts named below.

**The hours**

- The drawn readings are just the rows from the last at or before `--from` to the first at or after `--to`. The groups, rankings and bands depend on those rows alone.
- A performance is listed just when it has a moment within the hours, and the number left out is right. The clear ones that `--brief` only counts are still "listed" here.

**The panels,** judged by the drawn readings

- Every forecast is in exactly one panel, and the panels hold nothing else.
- If there are several panels, each has at least five forecasts and a tenth of them all. Two forecasts from different panels differ more on average than two from either panel do. The difference is the root mean square of the gap between their speeds.
- Each central line is one of the given forecasts, and none in its group lies between pairs of the others for longer. That's judged at the readings, and each reading stands for the time nearest to it.
- Each ranking has its group's forecasts once each, with their exact scores, highest first. Turning a score into the percentage that's shown is only tested.
- Each band holds the higher-scoring half of its group at every reading, and is no wider.
- Each of a group's forecasts is within the paler band, or is a stray. A stray always belongs to the group, and leaves its band.

**The counts**

- A performance's count is exactly the number of forecasts, strays included, that are over the limit at some minute of it. The wind between two readings is taken as a straight line.
- Each panel's share of a count is exact too, and the shares add up to the count.
- A performance is rightly marked as wholly covered, meeting a hole, partly outside the forecasts or wholly outside them. Wholly covered means that each of its minutes has a reading, or is between two that are at most `--max-step` minutes apart.
- Counts and cover come from the whole file, so the hours change neither a count nor whether a performance is clear.
- `--max-step` changes no group or ranking, and no count for a performance at its scheduled time.

**The suggestions**

- A suggested slot has its performance's length, starts on a quarter hour, lies within the hours and is wholly covered. Its count is exact, and lower than at the scheduled time.
- It keeps the changeover from every other performance, listed or not, and from every other suggestion.
- With `--suggest`, each listed performance whose count is above 0 gets a slot or "no calmer slot", and the others get neither. "No calmer slot" is only said if every calmer slot is too near another performance or a suggestion.

All of those are claimed on `Outlook.new`, or on the functions that its claims name.

**Smaller parts.** These five are each proved of one part of the program. That the rest uses the part rightly is only tested.

- No forecast that's read from a file has a reading of 999 or more (`input.parse_ensemble`). That such a file is refused, and that lower readings are read as they're written, is only tested.
- Where groups are found by their curves, even the closest two forecasts from different groups differ more than two from either group do on average (`grouping.split`).
- The search for one performance's slot finds the calmest that's free, then the nearest, then the earlier (`Planner.best_slot`).
- A performance's slot gets the clear look just when it's wholly covered and no forecast is over the limit. If it isn't wholly covered, the words for its count begin with "at least" or "unknown" (src/risk_view.stet).
- Each listed performance gets a row, except that with `--brief` the clear ones get none. The rows and the two numbers under the heading add up to all the performances (`risk_view.draw`). This covers which rows are asked for. That each reaches the page, in order and with its own count and suggestion beside it, is only tested, as are the words under the heading.

## What's only tested

- **Finding the groups that are there.** A program that never split anything would pass the proofs. So both searches, by curves and by peaks, are compared with a slow model that shares no code with them. Stories that are plainly apart have to get different panels, and peaks that are only a rounding apart mustn't split.
- **Who gets which slot.** The order in which performances are served, and so the slot that each gets, is compared with a slow model that goes minute by minute.
- **The smaller choices,** on generated sets: which forecasts are strays, that the paler band is no wider than it should be, the order of equal scores and of panels, and the differences that a caption gives.
- **The drawing.** Generated charts are read back from their SVG. Each line and band is measured by its own panel's axes, and the chosen hours, holes, captions, rankings, counts, shares and suggestions are compared with the figures above. No label can be read as another forecast's, a stray's is beside its own curve, and a caption's "or more" is true.
- **That words can be read.** On generated charts, with names and units of any width, every word is measured by Helvetica's widths. None may crowd another, have a mark drawn over it, or leave its block or the page. A shortened forecast's name has to keep its end, and a wrapped caption all its words. A script also has Chromium measure charts with accents, Greek and Cyrillic, and is skipped on a machine without it.
- **The brief chart.** Generated ones are compared with the full chart. The rows that stay have the same order, words and marks, and close up. The lines under the heading count the rest, and the header, panels and legend are the same.
- **The looks.** On a chart with every kind of mark and ten groups, each shape's look is worked out from the style sheet. Each has to show on white paper, differ from the marks that it could be taken for, and match its sample in the legend. That doesn't check whether one shape hides another, or is too narrow to see.
- **Reading and saving.** The command is run on generated files and on bad ones, with good and bad options, and with a failing disk. In generated schedules with quotes among their notes, each filled line has to be one performance, or the file refused. A forecast file that's cut at any byte within a row has to be refused or warned of. A script runs the built program on 500 forecasts, and times the suggestions for sixty performances over ten days.

Overflow, indexes and the order of the times are checked at run time.

NOTES.md has the choices made where SPEC.md is silent. To read the code, start at src/outlook.stet, which works out the figures, and src/chart.stet, which draws them.
