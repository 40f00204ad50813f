<svg xmlns="http://www.w3.org/2000/svg" width="210.0mm" height="297.0mm" viewBox="0 0 2100 2970" font-family="Arial, Helvetica, 'Liberation Sans', sans-serif">
<title>Number pyramids · worked key: Using an unknown</title>
<style>@page { size: A4; margin: 0 }</style>
<rect width="100%" height="100%" fill="#ffffff"/>
<text x="150" y="175" font-size="38" fill="#66717c" text-anchor="start" font-weight="normal">Number pyramids · worked key</text>
<text x="150" y="265" font-size="80" fill="#a8430d" text-anchor="start" font-weight="bold">Using an unknown</text>
<line x1="150" y1="305" x2="1950" y2="305" stroke="#a8430d" stroke-width="6"/>
<text x="1950" y="265" font-size="80" fill="#66717c" text-anchor="end" font-weight="bold">Key</text>
<text x="150" y="380" font-size="40" fill="#1f2933" text-anchor="start" font-weight="normal">The shaded bricks are the clues.</text>
<text x="150" y="440" font-size="40" fill="#1f2933" text-anchor="start" font-weight="normal">The letters show one order to work in.</text>
<text x="150" y="575" font-size="48" fill="#a8430d" text-anchor="start" font-weight="bold">4)</text>
<g class="pyramid">
<rect x="709" y="712" width="227" height="91" rx="9" fill="#fde3cc" stroke="#1f2933" stroke-width="4"/>
<rect x="936" y="712" width="227" height="91" rx="9" fill="#ffffff" stroke="#1f2933" stroke-width="4"/>
<rect x="1163" y="712" width="227" height="91" rx="9" fill="#fde3cc" stroke="#1f2933" stroke-width="4"/>
<rect x="822" y="621" width="227" height="91" rx="9" fill="#ffffff" stroke="#1f2933" stroke-width="4"/>
<rect x="1049" y="621" width="227" height="91" rx="9" fill="#ffffff" stroke="#1f2933" stroke-width="4"/>
<rect x="936" y="530" width="227" height="91" rx="9" fill="#fde3cc" stroke="#1f2933" stroke-width="4"/>
<text x="1049" y="588" font-size="36" fill="#1f2933" text-anchor="middle" font-weight="bold">40</text>
<text x="822" y="770" font-size="36" fill="#1f2933" text-anchor="middle" font-weight="bold">8</text>
<text x="1276" y="770" font-size="36" fill="#1f2933" text-anchor="middle" font-weight="bold">10</text>
<text x="1049" y="770" font-size="36" fill="#a8430d" text-anchor="middle" font-weight="bold">11</text>
<text x="935" y="679" font-size="36" fill="#a8430d" text-anchor="middle" font-weight="bold">19</text>
<text x="1162" y="679" font-size="36" fill="#a8430d" text-anchor="middle" font-weight="bold">21</text>
<text x="944" y="740" font-size="26" fill="#1f2933" text-anchor="start" font-weight="normal">A</text>
<text x="830" y="649" font-size="26" fill="#1f2933" text-anchor="start" font-weight="normal">B</text>
<text x="1057" y="649" font-size="26" fill="#1f2933" text-anchor="start" font-weight="normal">C</text>
<text x="150" y="897" font-size="46" fill="#a8430d" text-anchor="start" font-weight="bold">Stuck, so let A = x.</text>
<text x="150" y="961" font-size="46" fill="#a8430d" text-anchor="start" font-weight="normal">B = x + 8</text>
<text x="150" y="1026" font-size="46" fill="#a8430d" text-anchor="start" font-weight="normal">C = x + 10</text>
<text x="150" y="1090" font-size="46" fill="#a8430d" text-anchor="start" font-weight="normal">B + C = 40</text>
<text x="150" y="1155" font-size="46" fill="#a8430d" text-anchor="start" font-weight="normal">(x + 8) + (x + 10) = 40</text>
<text x="811" y="897" font-size="46" fill="#a8430d" text-anchor="start" font-weight="normal">2x + 18 = 40</text>
<text x="811" y="961" font-size="46" fill="#a8430d" text-anchor="start" font-weight="normal">2x = 40 − 18 = 22</text>
<text x="811" y="1026" font-size="46" fill="#a8430d" text-anchor="start" font-weight="normal">x = 22 ÷ 2 = 11</text>
<text x="811" y="1090" font-size="46" fill="#a8430d" text-anchor="start" font-weight="bold">So A = 11.</text>
<text x="811" y="1155" font-size="46" fill="#1f2933" text-anchor="start" font-weight="normal">B = 8 + 11 = 19</text>
<text x="1317" y="897" font-size="46" fill="#1f2933" text-anchor="start" font-weight="normal">C = 11 + 10 = 21</text>
</g>
<text x="1950" y="2820" font-size="26" fill="#66717c" text-anchor="end" font-weight="normal">Seed 2 · page 2</text>
</svg>
