<svg xmlns="http://www.w3.org/2000/svg" width="800" height="425" viewBox="0 0 64000 34000" font-family="monospace" font-size="1200">
<defs>
<pattern id="hatched" width="700" height="700" patternUnits="userSpaceOnUse">
<rect width="700" height="700" fill="#e3d3b0"/>
<path d="M0 700L700 0" stroke="#8a7650" stroke-width="70"/>
</pattern>
<pattern id="cross-hatched" width="700" height="700" patternUnits="userSpaceOnUse">
<rect width="700" height="700" fill="#dcdcdc"/>
<path d="M0 700L700 0M0 0L700 700" stroke="#b4b4b4" stroke-width="60"/>
</pattern>
</defs>
<rect width="64000" height="34000" fill="#ffffff"/>
<text x="2000" y="4000" text-anchor="start">sample (in columns, read left to right →)</text>
<g id="wall" transform="translate(2000 6000)">
<g class="ring-start intact"><rect x="0" y="0" width="11000" height="2500" fill="#f6eedb" shape-rendering="crispEdges"/></g>
<g class="intact"><rect x="1100" y="2500" width="8800" height="2400" fill="#f6eedb" shape-rendering="crispEdges"/><rect x="1500" y="2900" width="8000" height="1600" fill="#fffdf7" fill-opacity="0.55" stroke="#2b2118" stroke-width="100" stroke-dasharray="none"/><text transform="translate(5500 3700) rotate(0)" y="373" font-size="1120" text-anchor="middle" fill="#2b2118">1 N35</text></g>
<g class="damaged"><rect x="1100" y="4900" width="4190" height="4400" fill="url(#hatched)" shape-rendering="crispEdges"/><rect x="1519" y="5843" width="3352" height="2514" fill="#fffdf7" fill-opacity="0.55" stroke="#2b2118" stroke-width="100" stroke-dasharray="none"/><text transform="translate(3195 7100) rotate(0)" y="405" font-size="1216" text-anchor="middle" fill="#2b2118">2 X1</text></g>
<g class="gap"><rect x="5290" y="4900" width="4610" height="4400" fill="url(#cross-hatched)" shape-rendering="crispEdges"/></g>
<g class="restored"><rect x="1100" y="9300" width="8800" height="8800" fill="url(#cross-hatched)" shape-rendering="crispEdges"/><rect x="1500" y="9700" width="8000" height="8000" fill="none" fill-opacity="0.55" stroke="#a31515" stroke-width="100" stroke-dasharray="350 250"/><text transform="translate(5500 13700) rotate(0)" y="533" font-size="1600" text-anchor="middle" fill="#a31515">3 [A1]</text></g>
<g class="ring-end restored"><rect x="0" y="18100" width="11000" height="2500" fill="url(#cross-hatched)" shape-rendering="crispEdges"/></g>
<g class="intact"><rect x="11000" y="0" width="11000" height="11000" fill="#f6eedb" shape-rendering="crispEdges"/><rect x="15000" y="500" width="3000" height="10000" fill="#fffdf7" fill-opacity="0.55" stroke="#2b2118" stroke-width="100" stroke-dasharray="none"/><text transform="translate(16500 5500) rotate(-90)" y="533" font-size="1600" text-anchor="middle" fill="#2b2118">4 M17</text></g>
<g class="gap"><rect x="11000" y="11000" width="11000" height="11000" fill="url(#cross-hatched)" shape-rendering="crispEdges"/></g>
<rect x="1100" y="4900" width="8800" height="4400" fill="none" stroke="#3d7ea6" stroke-width="60"/>
<rect x="1100" y="2500" width="8800" height="2400" fill="none" stroke="#8a7650" stroke-width="90"/>
<rect x="1100" y="4900" width="8800" height="4400" fill="none" stroke="#8a7650" stroke-width="90"/>
<rect x="1100" y="9300" width="8800" height="8800" fill="none" stroke="#8a7650" stroke-width="90"/>
<rect x="0" y="0" width="11000" height="20600" fill="none" stroke="#8a7650" stroke-width="90"/>
<rect x="0" y="0" width="11000" height="20600" fill="none" stroke="#5c4a2e" stroke-width="180"/>
<rect x="11000" y="0" width="11000" height="11000" fill="none" stroke="#8a7650" stroke-width="90"/>
<rect x="11000" y="11000" width="11000" height="11000" fill="none" stroke="#8a7650" stroke-width="90"/>
<rect x="11000" y="0" width="11000" height="22000" fill="none" stroke="#5c4a2e" stroke-width="180"/>
<path class="ring" d="M550 2500Q550 600 5500 600Q10450 600 10450 2500" fill="none" stroke="#2b2118" stroke-width="160" stroke-dasharray="none"/>
<path class="ring" d="M550 2500L550 4900" fill="none" stroke="#2b2118" stroke-width="160" stroke-dasharray="none"/>
<path class="ring" d="M10450 2500L10450 4900" fill="none" stroke="#2b2118" stroke-width="160" stroke-dasharray="none"/>
<path class="ring" d="M550 4900L550 9300" fill="none" stroke="#2b2118" stroke-width="160" stroke-dasharray="none"/>
<path class="ring" d="M10450 4900L10450 9300" fill="none" stroke="#2b2118" stroke-width="160" stroke-dasharray="none"/>
<path class="ring" d="M550 9300L550 18100" fill="none" stroke="#a31515" stroke-width="160" stroke-dasharray="350 250"/>
<path class="ring" d="M10450 9300L10450 18100" fill="none" stroke="#a31515" stroke-width="160" stroke-dasharray="350 250"/>
<path class="ring" d="M550 18100Q550 20000 5500 20000Q10450 20000 10450 18100" fill="none" stroke="#a31515" stroke-width="160" stroke-dasharray="350 250"/>
<path class="tie-bar" d="M550 20160L10450 20160" fill="none" stroke="#a31515" stroke-width="160" stroke-dasharray="350 250"/>
</g>
<g id="key" transform="translate(2000 29600)">
<rect x="0" y="0" width="3000" height="2400" fill="#f6eedb" shape-rendering="crispEdges"/><rect x="500" y="500" width="2000" height="1400" fill="#fffdf7" fill-opacity="0.55" stroke="#2b2118" stroke-width="100" stroke-dasharray="none"/><text x="3800" y="1600">intact</text>
<rect x="15000" y="0" width="3000" height="2400" fill="url(#hatched)" shape-rendering="crispEdges"/><rect x="15500" y="500" width="2000" height="1400" fill="#fffdf7" fill-opacity="0.55" stroke="#2b2118" stroke-width="100" stroke-dasharray="none"/><text x="18800" y="1600">damaged</text>
<rect x="30000" y="0" width="3000" height="2400" fill="url(#cross-hatched)" shape-rendering="crispEdges"/><rect x="30500" y="500" width="2000" height="1400" fill="none" fill-opacity="0.55" stroke="#a31515" stroke-width="100" stroke-dasharray="350 250"/><text x="33800" y="1600">lost, restored</text>
<rect x="45000" y="0" width="3000" height="2400" fill="url(#cross-hatched)" shape-rendering="crispEdges"/><text x="48800" y="1600">lost, a gap</text>
</g>
</svg>
