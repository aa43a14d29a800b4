<svg xmlns="http://www.w3.org/2000/svg" width="612" height="425" viewBox="0 0 49000 34000" font-family="monospace" font-size="1200">
<defs>
<pattern id="hatched" width="700" height="700" patternUnits="userSpaceOnUse">
<rect width="700" height="700" fill="#e3d3b0"/>
<path d="M0 700L700 0" stroke="#8a7650" stroke-width="70"/>
</pattern>
<pattern id="cross-hatched" width="700" height="700" patternUnits="userSpaceOnUse">
<rect width="700" height="700" fill="#dcdcdc"/>
<path d="M0 700L700 0M0 0L700 700" stroke="#b4b4b4" stroke-width="60"/>
</pattern>
</defs>
<rect width="49000" height="34000" fill="#ffffff"/>
<text x="47000" y="4000" text-anchor="end">sample (← read right to left)</text>
<g id="wall" transform="translate(23933 6000)">
<g class="intact"><rect x="19067" y="0" width="4000" height="11000" fill="#f6eedb" shape-rendering="crispEdges"/><rect x="19567" y="500" width="3000" height="10000" fill="#fffdf7" fill-opacity="0.55" stroke="#2b2118" stroke-width="100" stroke-dasharray="none"/><text transform="translate(21067 5500) rotate(-90)" y="533" font-size="1600" text-anchor="middle" fill="#2b2118">1 M17</text></g>
<g class="damaged"><rect x="8067" y="0" width="11000" height="6285" fill="url(#hatched)" shape-rendering="crispEdges"/><rect x="11567" y="1642" width="4000" height="3000" fill="#fffdf7" fill-opacity="0.55" stroke="#2b2118" stroke-width="100" stroke-dasharray="none"/><text transform="translate(13567 3142) rotate(0)" y="483" font-size="1451" text-anchor="middle" fill="#2b2118">2 X1</text></g>
<g class="damaged"><rect x="8067" y="6285" width="11000" height="4715" fill="url(#hatched)" shape-rendering="crispEdges"/><rect x="8567" y="7642" width="10000" height="2000" fill="#fffdf7" fill-opacity="0.55" stroke="#2b2118" stroke-width="100" stroke-dasharray="none"/><text transform="translate(13567 8642) rotate(0)" y="466" font-size="1400" text-anchor="middle" fill="#2b2118">3 N35</text></g>
<g class="restored"><rect x="0" y="0" width="8067" height="8066" fill="url(#cross-hatched)" shape-rendering="crispEdges"/><rect x="368" y="367" width="7332" height="7332" fill="none" fill-opacity="0.55" stroke="#a31515" stroke-width="100" stroke-dasharray="350 250"/><text transform="translate(4034 4033) rotate(0)" y="533" font-size="1600" text-anchor="middle" fill="#a31515">4 [A1]</text></g>
<g class="restored"><rect x="4034" y="8066" width="4033" height="2934" fill="url(#cross-hatched)" shape-rendering="crispEdges"/><rect x="4584" y="8433" width="2934" height="2200" fill="none" fill-opacity="0.55" stroke="#a31515" stroke-width="100" stroke-dasharray="350 250"/><text transform="translate(6051 9533) rotate(0)" y="236" font-size="709" text-anchor="middle" fill="#a31515">5 [X1]</text></g>
<g class="restored"><rect x="0" y="8066" width="4034" height="2934" fill="url(#cross-hatched)" shape-rendering="crispEdges"/><rect x="550" y="8433" width="2934" height="2200" fill="none" fill-opacity="0.55" stroke="#a31515" stroke-width="100" stroke-dasharray="350 250"/><text transform="translate(2017 9533) rotate(0)" y="236" font-size="709" text-anchor="middle" fill="#a31515">6 [X1]</text></g>
<g class="restored"><rect x="12067" y="11000" width="11000" height="11000" fill="url(#cross-hatched)" shape-rendering="crispEdges"/><rect x="12567" y="15500" width="10000" height="2000" fill="none" fill-opacity="0.55" stroke="#a31515" stroke-width="100" stroke-dasharray="350 250"/><text transform="translate(17567 16500) rotate(0)" y="466" font-size="1400" text-anchor="middle" fill="#a31515">7 [N35]</text></g>
<g class="intact"><rect x="1067" y="11000" width="11000" height="11000" fill="#f6eedb" shape-rendering="crispEdges"/><rect x="1567" y="11500" width="10000" height="10000" fill="#fffdf7" fill-opacity="0.55" stroke="#2b2118" stroke-width="100" stroke-dasharray="none"/><text transform="translate(6567 16500) rotate(0)" y="533" font-size="1600" text-anchor="middle" fill="#2b2118">8 A1</text></g>
<rect x="8067" y="0" width="11000" height="11000" fill="none" stroke="#3d7ea6" stroke-width="60"/>
<rect x="8067" y="0" width="15000" height="11000" fill="none" stroke="#3d7ea6" stroke-width="60"/>
<rect x="0" y="8066" width="8067" height="2934" fill="none" stroke="#3d7ea6" stroke-width="60"/>
<rect x="0" y="0" width="8067" height="11000" fill="none" stroke="#3d7ea6" stroke-width="60"/>
<rect x="8067" y="0" width="15000" height="11000" fill="none" stroke="#8a7650" stroke-width="90"/>
<rect x="0" y="0" width="8067" height="11000" fill="none" stroke="#8a7650" stroke-width="90"/>
<rect x="0" y="0" width="23067" height="11000" fill="none" stroke="#5c4a2e" stroke-width="180"/>
<rect x="12067" y="11000" width="11000" height="11000" fill="none" stroke="#8a7650" stroke-width="90"/>
<rect x="1067" y="11000" width="11000" height="11000" fill="none" stroke="#8a7650" stroke-width="90"/>
<rect x="1067" y="11000" width="22000" height="11000" fill="none" stroke="#5c4a2e" stroke-width="180"/>
</g>
<g id="key" transform="translate(2000 29600)">
<rect x="0" y="0" width="3000" height="2400" fill="#f6eedb" shape-rendering="crispEdges"/><rect x="500" y="500" width="2000" height="1400" fill="#fffdf7" fill-opacity="0.55" stroke="#2b2118" stroke-width="100" stroke-dasharray="none"/><text x="3800" y="1600">intact</text>
<rect x="15000" y="0" width="3000" height="2400" fill="url(#hatched)" shape-rendering="crispEdges"/><rect x="15500" y="500" width="2000" height="1400" fill="#fffdf7" fill-opacity="0.55" stroke="#2b2118" stroke-width="100" stroke-dasharray="none"/><text x="18800" y="1600">damaged</text>
<rect x="30000" y="0" width="3000" height="2400" fill="url(#cross-hatched)" shape-rendering="crispEdges"/><rect x="30500" y="500" width="2000" height="1400" fill="none" fill-opacity="0.55" stroke="#a31515" stroke-width="100" stroke-dasharray="350 250"/><text x="33800" y="1600">lost, restored</text>
</g>
</svg>
