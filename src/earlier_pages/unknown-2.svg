<svg xmlns="http://www.w3.org/2000/svg" width="210.0mm" height="297.0mm" viewBox="0 0 2100 2970" font-family="Arial, Helvetica, 'Liberation Sans', sans-serif">
<title>Number pyramids: Using an unknown</title>
<style>@page { size: A4; margin: 0 }</style>
<rect width="100%" height="100%" fill="#ffffff"/>
<text x="150" y="175" font-size="38" fill="#66717c" text-anchor="start" font-weight="normal">Number pyramids</text>
<text x="150" y="265" font-size="80" fill="#a8430d" text-anchor="start" font-weight="bold">Using an unknown</text>
<line x1="150" y1="305" x2="1950" y2="305" stroke="#a8430d" stroke-width="6"/>
<text x="1310" y="260" font-size="38" fill="#66717c" text-anchor="end" font-weight="normal">Name</text>
<line x1="1330" y1="265" x2="1950" y2="265" stroke="#66717c" stroke-width="2"/>
<text x="150" y="380" font-size="40" fill="#1f2933" text-anchor="start" font-weight="normal">Each brick is the sum of the two beneath it. Fill in the empty bricks.</text>
<text x="150" y="440" font-size="40" fill="#1f2933" text-anchor="start" font-weight="normal">Add and subtract until you get stuck. Then call an empty brick x, and add up to an equation.</text>
<text x="150" y="575" font-size="48" fill="#a8430d" text-anchor="start" font-weight="bold">4)</text>
<g class="pyramid">
<rect x="570" y="802" width="320" height="136" rx="13" fill="#fde3cc" stroke="#1f2933" stroke-width="4"/>
<rect x="890" y="802" width="320" height="136" rx="13" fill="#ffffff" stroke="#1f2933" stroke-width="4"/>
<rect x="1210" y="802" width="320" height="136" rx="13" fill="#fde3cc" stroke="#1f2933" stroke-width="4"/>
<rect x="730" y="666" width="320" height="136" rx="13" fill="#ffffff" stroke="#1f2933" stroke-width="4"/>
<rect x="1050" y="666" width="320" height="136" rx="13" fill="#ffffff" stroke="#1f2933" stroke-width="4"/>
<rect x="890" y="530" width="320" height="136" rx="13" fill="#fde3cc" stroke="#1f2933" stroke-width="4"/>
<text x="1050" y="623" font-size="68" fill="#1f2933" text-anchor="middle" font-weight="bold">40</text>
<text x="730" y="895" font-size="68" fill="#1f2933" text-anchor="middle" font-weight="bold">8</text>
<text x="1370" y="895" font-size="68" fill="#1f2933" text-anchor="middle" font-weight="bold">10</text>
<line x1="150" y1="1048" x2="1950" y2="1048" stroke="#d3d8de" stroke-width="2"/>
<line x1="150" y1="1138" x2="1950" y2="1138" stroke="#d3d8de" stroke-width="2"/>
</g>
<text x="1950" y="2820" font-size="26" fill="#66717c" text-anchor="end" font-weight="normal">Seed 2 · page 2</text>
</svg>
