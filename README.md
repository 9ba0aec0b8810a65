# windbox

Draws box plots of whole wind forecasts. SPEC.md says what it's for.
