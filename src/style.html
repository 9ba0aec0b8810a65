<style>
  text { font-family: Helvetica, Arial, sans-serif; font-size: 13px; fill: #1f2933 }
  polyline { fill: none; stroke-linejoin: round }

  /* There are at most ten groups. Red is kept for the limit. */
  .group0 { color: #1d63a8 }
  .group1 { color: #b36b00 }
  .group2 { color: #0e7f6b }
  .group3 { color: #7b4bb3 }
  .group4 { color: #647a14 }
  .group5 { color: #b0458f }
  .group6 { color: #1689a6 }
  .group7 { color: #7a5238 }
  .group8 { color: #37368c }
  .group9 { color: #56626e }

  .paper { fill: #fff }
  .title { font-size: 26px; font-weight: bold }
  .heading { font-size: 17px; font-weight: bold }
  .strong { font-weight: bold }
  .small { font-size: 11px }
  .muted { fill: #5f6b78 }
  .tinted { fill: currentColor }
  .danger { fill: #c81e2b }
  .move { fill: #004a8f }
  .middle { text-anchor: middle }
  .end { text-anchor: end }
  .halo { stroke: #fff; stroke-width: 3px; paint-order: stroke }

  .divider { stroke: #c5ccd3 }
  .grid { stroke: #1f2933; stroke-opacity: 0.08 }
  .performance { fill: #f4f4f2 }
  .hole { fill: #ffd21f; fill-opacity: 0.22; stroke: #c9a200 }
  .whiskers { fill: currentColor; fill-opacity: 0.13 }
  .band { fill: currentColor; fill-opacity: 0.34 }
  .central { stroke: currentColor; stroke-width: 3px }
  .stray { stroke: #1f2933; stroke-width: 1.2px; stroke-dasharray: 6 3 }
  .average { stroke: #5f6b78; stroke-width: 2px; stroke-dasharray: 0.1 5; stroke-linecap: round }
  .limit { stroke: #c81e2b; stroke-width: 1.5px }

  .unknown { fill: none; stroke: #1f2933; stroke-dasharray: 3 3 }
  .clear { fill: #f4f4f2; stroke: #b4b9bf }
  .at-risk { fill: #fdeeef; stroke: #c81e2b }
  .suggested { fill: #00b7ff; fill-opacity: 0.3; stroke: #004a8f; stroke-width: 2px }
  .track { fill: #e9ecef }
</style>
