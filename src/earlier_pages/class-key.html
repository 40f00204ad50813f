<!doctype html>
<meta charset="utf-8">
<title>Number pyramids · worked key: class set</title>
<style>@page { size: A4; margin: 0 }</style>
<style>
body { margin: 0 }
svg { display: block; margin: auto }
svg + svg { break-before: page }
text { white-space: pre }
@media screen { svg { outline: 1px solid #d3d8de } }
</style>
<body>
<svg xmlns="http://www.w3.org/2000/svg" width="210.0mm" height="297.0mm" viewBox="0 0 2100 2970" font-family="Arial, Helvetica, 'Liberation Sans', sans-serif">
<rect width="100%" height="100%" fill="#ffffff"/>
<text x="150" y="175" font-size="38" fill="#66717c" text-anchor="start" font-weight="normal">Number pyramids · worked key</text>
<text x="1950" y="175" font-size="56" fill="#1f2933" text-anchor="end" font-weight="normal">Ada</text>
<text x="150" y="265" font-size="80" fill="#1b7a4b" text-anchor="start" font-weight="bold">Adding only</text>
<line x1="150" y1="305" x2="1950" y2="305" stroke="#1b7a4b" stroke-width="6"/>
<text x="1950" y="265" font-size="80" fill="#66717c" text-anchor="end" font-weight="bold">Key</text>
<text x="150" y="380" font-size="40" fill="#1f2933" text-anchor="start" font-weight="normal">The shaded bricks are the clues.</text>
<text x="150" y="440" font-size="40" fill="#1f2933" text-anchor="start" font-weight="normal">The letters show one order to work in.</text>
<text x="150" y="575" font-size="48" fill="#1b7a4b" text-anchor="start" font-weight="bold">1)</text>
<g class="pyramid">
<rect x="570" y="930" width="320" height="200" rx="20" fill="#d5f0df" stroke="#1f2933" stroke-width="4"/>
<rect x="890" y="930" width="320" height="200" rx="20" fill="#d5f0df" stroke="#1f2933" stroke-width="4"/>
<rect x="1210" y="930" width="320" height="200" rx="20" fill="#d5f0df" stroke="#1f2933" stroke-width="4"/>
<rect x="730" y="730" width="320" height="200" rx="20" fill="#ffffff" stroke="#1f2933" stroke-width="4"/>
<rect x="1050" y="730" width="320" height="200" rx="20" fill="#ffffff" stroke="#1f2933" stroke-width="4"/>
<rect x="890" y="530" width="320" height="200" rx="20" fill="#ffffff" stroke="#1f2933" stroke-width="4"/>
<text x="730" y="1060" font-size="80" fill="#1f2933" text-anchor="middle" font-weight="bold">4</text>
<text x="1050" y="1060" font-size="80" fill="#1f2933" text-anchor="middle" font-weight="bold">2</text>
<text x="1370" y="1060" font-size="80" fill="#1f2933" text-anchor="middle" font-weight="bold">12</text>
<text x="890" y="860" font-size="80" fill="#1b7a4b" text-anchor="middle" font-weight="bold">6</text>
<text x="1210" y="860" font-size="80" fill="#1b7a4b" text-anchor="middle" font-weight="bold">14</text>
<text x="1050" y="660" font-size="80" fill="#1b7a4b" text-anchor="middle" font-weight="bold">20</text>
<text x="738" y="782" font-size="50" fill="#1f2933" text-anchor="start" font-weight="normal">A</text>
<text x="1058" y="782" font-size="50" fill="#1f2933" text-anchor="start" font-weight="normal">B</text>
<text x="898" y="582" font-size="50" fill="#1f2933" text-anchor="start" font-weight="normal">C</text>
<text x="150" y="1224" font-size="46" fill="#1f2933" text-anchor="start" font-weight="normal">A = 4 + 2 = 6</text>
<text x="150" y="1288" font-size="46" fill="#1f2933" text-anchor="start" font-weight="normal">B = 2 + 12 = 14</text>
<text x="150" y="1353" font-size="46" fill="#1f2933" text-anchor="start" font-weight="normal">C = 6 + 14 = 20</text>
</g>
<text x="1950" y="2820" font-size="26" fill="#66717c" text-anchor="end" font-weight="normal">Seed 1 · page 1</text>
</svg>
</body>
