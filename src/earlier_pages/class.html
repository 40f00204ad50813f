<!doctype html>
<meta charset="utf-8">
<title>Number pyramids: class set</title>
<style>@page { size: A4; margin: 0 }</style>
<style>
body { margin: 0 }
svg { display: block; margin: auto }
svg + svg { break-before: page }
text { white-space: pre }
@media screen { svg { outline: 1px solid #d3d8de } }
</style>
<body>
<svg xmlns="http://www.w3.org/2000/svg" width="210.0mm" height="297.0mm" viewBox="0 0 2100 2970" font-family="Arial, Helvetica, 'Liberation Sans', sans-serif">
<rect width="100%" height="100%" fill="#ffffff"/>
<text x="1950" y="175" font-size="56" fill="#1f2933" text-anchor="end" font-weight="normal">Ada</text>
<text x="150" y="265" font-size="80" fill="#5b3f9e" text-anchor="start" font-weight="bold">Number pyramids</text>
<line x1="150" y1="305" x2="1950" y2="305" stroke="#5b3f9e" stroke-width="6"/>
<text x="150" y="380" font-size="40" fill="#1f2933" text-anchor="start" font-weight="normal">Each brick is the sum of the two beneath it. Fill in the empty bricks.</text>
<text x="150" y="440" font-size="40" fill="#1f2933" text-anchor="start" font-weight="normal">Start at the bottom, and add your way up to the top.</text>
<text x="150" y="575" font-size="48" fill="#5b3f9e" text-anchor="start" font-weight="bold">1)</text>
<g class="pyramid">
<rect x="570" y="930" width="320" height="200" rx="20" fill="#e6dff5" stroke="#1f2933" stroke-width="4"/>
<rect x="890" y="930" width="320" height="200" rx="20" fill="#e6dff5" stroke="#1f2933" stroke-width="4"/>
<rect x="1210" y="930" width="320" height="200" rx="20" fill="#e6dff5" stroke="#1f2933" stroke-width="4"/>
<rect x="730" y="730" width="320" height="200" rx="20" fill="#ffffff" stroke="#1f2933" stroke-width="4"/>
<rect x="1050" y="730" width="320" height="200" rx="20" fill="#ffffff" stroke="#1f2933" stroke-width="4"/>
<rect x="890" y="530" width="320" height="200" rx="20" fill="#ffffff" stroke="#1f2933" stroke-width="4"/>
<text x="730" y="1067" font-size="100" fill="#1f2933" text-anchor="middle" font-weight="bold">4</text>
<text x="1050" y="1067" font-size="100" fill="#1f2933" text-anchor="middle" font-weight="bold">2</text>
<text x="1370" y="1067" font-size="100" fill="#1f2933" text-anchor="middle" font-weight="bold">12</text>
<line x1="150" y1="1240" x2="1950" y2="1240" stroke="#d3d8de" stroke-width="2"/>
<line x1="150" y1="1330" x2="1950" y2="1330" stroke="#d3d8de" stroke-width="2"/>
<line x1="150" y1="1420" x2="1950" y2="1420" stroke="#d3d8de" stroke-width="2"/>
<line x1="150" y1="1510" x2="1950" y2="1510" stroke="#d3d8de" stroke-width="2"/>
<line x1="150" y1="1600" x2="1950" y2="1600" stroke="#d3d8de" stroke-width="2"/>
<line x1="150" y1="1690" x2="1950" y2="1690" stroke="#d3d8de" stroke-width="2"/>
<line x1="150" y1="1780" x2="1950" y2="1780" stroke="#d3d8de" stroke-width="2"/>
<line x1="150" y1="1870" x2="1950" y2="1870" stroke="#d3d8de" stroke-width="2"/>
<line x1="150" y1="1960" x2="1950" y2="1960" stroke="#d3d8de" stroke-width="2"/>
<line x1="150" y1="2050" x2="1950" y2="2050" stroke="#d3d8de" stroke-width="2"/>
<line x1="150" y1="2140" x2="1950" y2="2140" stroke="#d3d8de" stroke-width="2"/>
<line x1="150" y1="2230" x2="1950" y2="2230" stroke="#d3d8de" stroke-width="2"/>
<line x1="150" y1="2320" x2="1950" y2="2320" stroke="#d3d8de" stroke-width="2"/>
<line x1="150" y1="2410" x2="1950" y2="2410" stroke="#d3d8de" stroke-width="2"/>
<line x1="150" y1="2500" x2="1950" y2="2500" stroke="#d3d8de" stroke-width="2"/>
<line x1="150" y1="2590" x2="1950" y2="2590" stroke="#d3d8de" stroke-width="2"/>
<line x1="150" y1="2680" x2="1950" y2="2680" stroke="#d3d8de" stroke-width="2"/>
</g>
<text x="1950" y="2820" font-size="26" fill="#66717c" text-anchor="end" font-weight="normal">Seed 1 · page 1</text>
</svg>
</body>
