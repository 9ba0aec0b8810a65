# Notes

## Open questions about the spec
- **How different do groups have to be?** Almost any set of curves can be cut into halves that differ more from each other than within themselves on average, even one storm whose timing varies smoothly. So the program asks for more: the *closest* two forecasts from different groups have to differ more than two from either group do on average.
- **What is the wind between two readings?** It's taken to be the straight line that the chart draws. So a short performance between two readings can still be over the limit.

## Rules that must always hold
1. The central line is one of the forecasts that I gave, and none in its group lies between pairs of the others more often.
2. The band holds the central half of its group, all the way along.
3. Every forecast belongs to exactly one group.
4. Groups are drawn separately only when they differ more from each other than within themselves.
5. Every forecast that goes over the limit during a performance is counted, stray or not, and no other is.
6. A performance that the forecasts don't cover is never shown as clear.
