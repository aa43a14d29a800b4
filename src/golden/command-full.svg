<svg xmlns="http://www.w3.org/2000/svg" width="800" height="287" viewBox="0 0 64000 23000" font-family="monospace" font-size="1200">
<defs>
<pattern id="hatched" width="700" height="700" patternUnits="userSpaceOnUse">
<rect width="700" height="700" fill="#e3d3b0"/>
<path d="M0 700L700 0" stroke="#8a7650" stroke-width="70"/>
</pattern>
<pattern id="cross-hatched" width="700" height="700" patternUnits="userSpaceOnUse">
<rect width="700" height="700" fill="#dcdcdc"/>
<path d="M0 700L700 0M0 0L700 700" stroke="#b4b4b4" stroke-width="60"/>
</pattern>
</defs>
<rect width="64000" height="23000" fill="#ffffff"/>
<text x="2000" y="4000" text-anchor="start">wall (read left to right →)</text>
<g id="wall" transform="translate(2000 6000)">
<g class="ring-start restored"><rect x="0" y="0" width="2500" height="11000" fill="url(#cross-hatched)" shape-rendering="crispEdges"/></g>
<g class="intact"><rect x="2500" y="1100" width="4800" height="8800" fill="#f6eedb" shape-rendering="crispEdges"/><rect x="2900" y="1500" width="4000" height="8000" fill="#fffdf7" fill-opacity="0.55" stroke="#2b2118" stroke-width="100" stroke-dasharray="none"/><text transform="translate(4900 5500) rotate(0)" y="483" font-size="1451" text-anchor="middle" fill="#2b2118">1 B1</text></g>
<g class="ring-end intact"><rect x="7300" y="0" width="2500" height="11000" fill="#f6eedb" shape-rendering="crispEdges"/></g>
<g class="damaged"><rect x="9800" y="0" width="11000" height="11000" fill="url(#hatched)" shape-rendering="crispEdges"/><rect x="10300" y="500" width="10000" height="10000" fill="#fffdf7" fill-opacity="0.55" stroke="#2b2118" stroke-width="100" stroke-dasharray="none"/><text transform="translate(15300 5500) rotate(0)" y="533" font-size="1600" text-anchor="middle" fill="#2b2118">2 A1</text></g>
<g class="gap"><rect x="20800" y="0" width="5500" height="11000" fill="url(#cross-hatched)" shape-rendering="crispEdges"/></g>
<g class="restored"><rect x="26300" y="0" width="11000" height="11000" fill="url(#cross-hatched)" shape-rendering="crispEdges"/><rect x="26327" y="27" width="10945" height="10945" fill="none" fill-opacity="0.55" stroke="#a31515" stroke-width="100" stroke-dasharray="350 250"/><text transform="translate(31799 5499) rotate(0)" y="533" font-size="1600" text-anchor="middle" fill="#a31515">3 [W1]</text></g>
<rect x="2500" y="1100" width="4800" height="8800" fill="none" stroke="#8a7650" stroke-width="90"/>
<rect x="0" y="0" width="9800" height="11000" fill="none" stroke="#8a7650" stroke-width="90"/>
<rect x="9800" y="0" width="11000" height="11000" fill="none" stroke="#8a7650" stroke-width="90"/>
<rect x="20800" y="0" width="5500" height="11000" fill="none" stroke="#8a7650" stroke-width="90"/>
<rect x="26300" y="0" width="11000" height="11000" fill="none" stroke="#8a7650" stroke-width="90"/>
<rect x="0" y="0" width="37300" height="11000" fill="none" stroke="#5c4a2e" stroke-width="180"/>
<path class="ring" d="M2500 550Q600 550 600 5500Q600 10450 2500 10450" fill="none" stroke="#a31515" stroke-width="160" stroke-dasharray="350 250"/>
<path class="ring" d="M2500 550L7300 550" fill="none" stroke="#2b2118" stroke-width="160" stroke-dasharray="none"/>
<path class="ring" d="M2500 10450L7300 10450" fill="none" stroke="#2b2118" stroke-width="160" stroke-dasharray="none"/>
<path class="ring" d="M7300 550Q9200 550 9200 5500Q9200 10450 7300 10450" fill="none" stroke="#2b2118" stroke-width="160" stroke-dasharray="none"/>
<path class="tie-bar" d="M9360 550L9360 10450" fill="none" stroke="#2b2118" stroke-width="160" stroke-dasharray="none"/>
<rect x="26327" y="27" width="10945" height="10945" fill="none" fill-opacity="0.55" stroke="#a31515" stroke-width="100" stroke-dasharray="350 250"/>
</g>
<g id="key" transform="translate(2000 18600)">
<rect x="0" y="0" width="3000" height="2400" fill="#f6eedb" shape-rendering="crispEdges"/><rect x="500" y="500" width="2000" height="1400" fill="#fffdf7" fill-opacity="0.55" stroke="#2b2118" stroke-width="100" stroke-dasharray="none"/><text x="3800" y="1600">intact</text>
<rect x="15000" y="0" width="3000" height="2400" fill="url(#hatched)" shape-rendering="crispEdges"/><rect x="15500" y="500" width="2000" height="1400" fill="#fffdf7" fill-opacity="0.55" stroke="#2b2118" stroke-width="100" stroke-dasharray="none"/><text x="18800" y="1600">damaged</text>
<rect x="30000" y="0" width="3000" height="2400" fill="url(#cross-hatched)" shape-rendering="crispEdges"/><rect x="30500" y="500" width="2000" height="1400" fill="none" fill-opacity="0.55" stroke="#a31515" stroke-width="100" stroke-dasharray="350 250"/><text x="33800" y="1600">lost, restored</text>
<rect x="45000" y="0" width="3000" height="2400" fill="url(#cross-hatched)" shape-rendering="crispEdges"/><text x="48800" y="1600">lost, a gap</text>
</g>
</svg>
