# windbox

Draws box plots of whole wind forecasts, as one SVG picture.

Averaging fifty forecasts flattens a storm whose timing varies. So windbox ranks each whole curve by how often it lies between pairs of the others, and draws the most central one, a band that holds the central half, and any strays. If the forecasts form distinct groups, each gets its own panel and ranking. Above the panels, it counts the forecasts that exceed the stage's wind limit during each performance.

Groups are first sought by their whole curves. If that finds none, windbox looks for a wide step between the forecasts' peaks, so that a storm which may not come at all is drawn apart from the calm forecasts. That has a limit: a storm whose hour varies very widely may still share a panel with the calm forecasts. The counts don't depend on the panels.

## Running it

    stet build
    tmp/main examples/forecasts.csv examples/performances.csv --limit 15 --out tmp/chart.svg

In this made-up example, 30 forecasts have an afternoon storm and 20 have an evening one. Their average, drawn as a dotted line, never reaches the limit. Yet 26 of them exceed it during one performance, and 20 during another.

Without `--out`, it prints the picture. `--unit knots` changes the labels from m/s, and converts nothing. It exits with 1 for a mistake in a file, 2 for a wrong option or a file that it can't read, and 3 if it can't write the picture.

The forecasts have a row for each time, in order, and a column for each forecast:

    time,m01,m02,m03
    2027-07-17 10:00,5.2,6.1,4.8
    2027-07-17 12:00,5.9,16.4,7.3

The performances have a row each. Both files use the same clock, with no time zone.

    name,start,end
    Harbour School Choir,2027-07-17 10:30,2027-07-17 11:30

## What's proved

These hold of the figures that the picture is drawn from, in any run that finishes.

- Each central line is one of the given forecasts, and none in its group has a higher score. The count of pairs around a speed at one time is exact. Adding those counts up into a score is only tested, against a slow model.
- The band holds the higher-scoring half of its group at every reading. That it's no wider is only tested.
- The split puts every forecast in exactly one group. Making a panel of each group is only tested.
- If there are several groups, however they were found, two forecasts from different ones differ more on average than two from either do. For groups that were found by their curves, even the closest two do. Measuring those differences, and finding the groups that are there, is only tested. So is the choice of a step between peaks, and whether it's wide enough, against a slow model.
- A performance's count is exactly the number of forecasts, strays included, that are over the limit at some minute of it. It's marked as complete just when the forecasts cover the whole performance.

Reading the files, picking the strays, each group's share of a count, drawing and saving are only tested. Overflow and indexes are checked at run time.

NOTES.md has the choices made where SPEC.md is silent. To read the code, start at src/outlook.stet, which works out the figures, and src/chart.stet, which draws them.
