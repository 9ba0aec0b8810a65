<svg xmlns='http://www.w3.org/2000/svg' width='1400' height='702'
  viewBox='0 0 1400 702'>
<title>3 wind forecasts, with no distinct groups</title>
<style>
  text { font-family: Helvetica, Arial, sans-serif; font-size: 13px; fill: #1f2933 }
  polyline { fill: none; stroke-linejoin: round }

  /* There are at most ten groups. Red is kept for the limit. */
  .group0 { color: #1d63a8 }
  .group1 { color: #b36b00 }
  .group2 { color: #0e7f6b }
  .group3 { color: #7b4bb3 }
  .group4 { color: #647a14 }
  .group5 { color: #b0458f }
  .group6 { color: #1689a6 }
  .group7 { color: #7a5238 }
  .group8 { color: #37368c }
  .group9 { color: #56626e }

  .paper { fill: #fff }
  .title { font-size: 26px; font-weight: bold }
  .heading { font-size: 17px; font-weight: bold }
  .strong { font-weight: bold }
  .small { font-size: 11px }
  .muted { fill: #5f6b78 }
  .tinted { fill: currentColor }
  .danger { fill: #c81e2b }
  .move { fill: #004a8f }
  .middle { text-anchor: middle }
  .end { text-anchor: end }
  .halo { stroke: #fff; stroke-width: 3px; paint-order: stroke }

  .divider { stroke: #c5ccd3 }
  .grid { stroke: #1f2933; stroke-opacity: 0.08 }
  .performance { fill: #f4f4f2 }
  .hole { fill: #ffd21f; fill-opacity: 0.22; stroke: #c9a200 }
  .whiskers { fill: currentColor; fill-opacity: 0.13 }
  .band { fill: currentColor; fill-opacity: 0.34 }
  .central { stroke: currentColor; stroke-width: 3px }
  .stray { stroke: #1f2933; stroke-width: 1.2px; stroke-dasharray: 6 3 }
  .average { stroke: #5f6b78; stroke-width: 2px; stroke-dasharray: 0.1 5; stroke-linecap: round }
  .limit { stroke: #c81e2b; stroke-width: 1.5px }

  .unknown { fill: none; stroke: #1f2933; stroke-dasharray: 3 3 }
  .clear { fill: #f4f4f2; stroke: #b4b9bf }
  .at-risk { fill: #fdeeef; stroke: #c81e2b }
  .suggested { fill: #00b7ff; fill-opacity: 0.3; stroke: #004a8f; stroke-width: 2px }
  .track { fill: #e9ecef }
</style>
<rect class='paper' x='0' y='0' width='1400' height='702'/>
<g transform='translate(0 0)'><g class='header'>
<text class='title' x='28' y='46'>3 wind forecasts, with no distinct groups</text>
<text class='muted' x='28' y='70'>From Saturday 17 July 2027 at 10:00 to Saturday 17 July 2027 at 11:00</text>
</g>
</g>
<polyline class='divider' points='28,88 1372,88'/>
<g transform='translate(0 88)'><g class='risks'>
<text class='heading' x='28' y='30'>Performances</text>
<text class='strong' x='1080' y='30'>Forecasts over the limit of 15 m/s</text>
<g class='when'>
<text class='strong' x='28' y='57'>Choir</text>
<text class='small muted' x='28' y='71'>Sat 17 Jul, 10:30 to 11:00</text>
<polyline class='grid' points='280,60 1050,60'/>
<rect class='at-risk' x='665' y='46' width='385' height='28'/>
<rect class='danger' x='665' y='64.7' width='385' height='9.3'/>
</g>
<g class='tally'>
<text class='strong danger' x='1080' y='57'>1 of 3</text>
<rect class='track' x='1080' y='63' width='292' height='8'/>
<g><title>All forecasts: 1 of 3</title><rect class='tinted group0' x='1080' y='63' width='97.3' height='8'/>
</g>
</g>
</g>
</g>
<polyline class='divider' points='28,178 1372,178'/>
<g transform='translate(0 178)'><g class='panel group0'>
<g class='caption'>
<text class='heading tinted' x='28' y='34'>All forecasts</text>
<text class='muted' x='28' y='53'>3 of 3, with 0 strays</text>
<text class='strong' x='28' y='85.3'>Most central: m2</text>
<text class='muted' x='28' y='104.3'>peaks at 10 m/s</text>
<text class='muted' x='28' y='123.3'>on Sat 17 Jul at 11:00</text>
<text class='strong' x='28' y='155.6'>The peaks range</text>
<text class='muted' x='28' y='174.6'>from 4 to 16 m/s</text>
</g>
<g class='backdrop'>
<rect class='performance' x='665' y='34' width='385' height='400'/>
<text class='small muted end' x='272' y='21'>m/s</text>
<polyline class='grid' points='280,434 1050,434'/>
<text class='small muted end' x='272' y='438'>0</text>
<polyline class='grid' points='280,334 1050,334'/>
<text class='small muted end' x='272' y='338'>5</text>
<polyline class='grid' points='280,234 1050,234'/>
<text class='small muted end' x='272' y='238'>10</text>
<polyline class='grid' points='280,134 1050,134'/>
<text class='small muted end' x='272' y='138'>15</text>
<polyline class='grid' points='280,34 1050,34'/>
<text class='small muted end' x='272' y='38'>20</text>
<polyline class='grid' points='280,34 280,434'/>
<text class='small muted middle' x='280' y='452'>10:00</text>
<polyline class='grid' points='344.2,34 344.2,434'/>
<text class='small muted middle' x='344.2' y='452'>10:05</text>
<polyline class='grid' points='408.3,34 408.3,434'/>
<text class='small muted middle' x='408.3' y='452'>10:10</text>
<polyline class='grid' points='472.5,34 472.5,434'/>
<text class='small muted middle' x='472.5' y='452'>10:15</text>
<polyline class='grid' points='536.7,34 536.7,434'/>
<text class='small muted middle' x='536.7' y='452'>10:20</text>
<polyline class='grid' points='600.8,34 600.8,434'/>
<text class='small muted middle' x='600.8' y='452'>10:25</text>
<polyline class='grid' points='665,34 665,434'/>
<text class='small muted middle' x='665' y='452'>10:30</text>
<polyline class='grid' points='729.2,34 729.2,434'/>
<text class='small muted middle' x='729.2' y='452'>10:35</text>
<polyline class='grid' points='793.3,34 793.3,434'/>
<text class='small muted middle' x='793.3' y='452'>10:40</text>
<polyline class='grid' points='857.5,34 857.5,434'/>
<text class='small muted middle' x='857.5' y='452'>10:45</text>
<polyline class='grid' points='921.7,34 921.7,434'/>
<text class='small muted middle' x='921.7' y='452'>10:50</text>
<polyline class='grid' points='985.8,34 985.8,434'/>
<text class='small muted middle' x='985.8' y='452'>10:55</text>
<polyline class='grid' points='1050,34 1050,434'/>
<text class='small muted middle' x='1050' y='452'>11:00</text>
</g>
<polygon class='whiskers' points='280,314 1050,114 1050,354 280,354'/>
<polygon class='band' points='280,334 1050,234 1050,354 280,354'/>
<polyline class='average' points='280,334 1050,234'/>
<polyline class='limit' points='280,134 1050,134'/>
<polyline class='central' points='280,334 1050,234'/>
<g class='strays'>
</g>
<g class='ranking'>
<text class='strong' x='1080' y='26'>Most central first</text>
<text class='small muted' x='1080' y='41'>How often each lies between a pair of the others</text>
<g class='entry'>
<text class='small muted end' x='1095' y='60.5'>1</text>
<rect class='band' x='1100' y='50' width='120' height='13'/>
<text class='small muted end' x='1220' y='60.5'>100%</text>
<text class='small strong' x='1103' y='60.5'>m2</text>
</g>
<g class='entry'>
<text class='small muted end' x='1095' y='75.5'>2</text>
<rect class='band' x='1100' y='65' width='0' height='13'/>
<text class='small muted end' x='1220' y='75.5'>0%</text>
<text class='small' x='1103' y='75.5'>m1</text>
</g>
<g class='entry'>
<text class='small muted end' x='1247' y='60.5'>3</text>
<rect class='whiskers' x='1252' y='50' width='0' height='13'/>
<text class='small muted end' x='1372' y='60.5'>0%</text>
<text class='small' x='1255' y='60.5'>m3</text>
</g>
</g>
</g>
</g>
<polyline class='divider' points='28,650 1372,650'/>
<g transform='translate(0 650)'><g class='legend group0'>
<polyline class='central' points='28,24 58,24'/>
<text class='muted' x='66' y='28'>most central forecast</text>
<rect class='band' x='220' y='17' width='30' height='14'/>
<text class='muted' x='258' y='28'>central half</text>
<rect class='whiskers' x='412' y='17' width='30' height='14'/>
<text class='muted' x='450' y='28'>all but the strays</text>
<polyline class='stray' points='604,24 634,24'/>
<text class='muted' x='642' y='28'>stray forecast</text>
<polyline class='average' points='796,24 826,24'/>
<text class='muted' x='834' y='28'>average of all forecasts</text>
<rect class='performance' x='988' y='17' width='30' height='14'/>
<text class='muted' x='1026' y='28'>performance</text>
<polyline class='limit' points='1180,24 1210,24'/>
<text class='muted' x='1218' y='28'>wind limit</text>
</g>
</g>
</svg>
