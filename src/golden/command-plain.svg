<svg xmlns="http://www.w3.org/2000/svg" width="412" height="410" viewBox="0 0 33016 32800" font-family="monospace" font-size="1200">
<rect width="33016" height="32800" fill="#ffffff"/>
<text x="31016" y="4000" text-anchor="end">wall (← read right to left, in columns)</text>
<g id="wall" transform="translate(9016 6000)">
<g class="surviving"><rect x="14500" y="2900" width="4000" height="8000" fill="none" fill-opacity="0.55" stroke="#000000" stroke-width="100" stroke-dasharray="none"/><text transform="translate(16500 6900) rotate(0)" y="483" font-size="1451" text-anchor="middle" fill="#000000">1 B1</text></g>
<g class="surviving"><rect x="11500" y="14300" width="10000" height="10000" fill="none" fill-opacity="0.55" stroke="#000000" stroke-width="100" stroke-dasharray="none"/><text transform="translate(16500 19300) rotate(0)" y="533" font-size="1600" text-anchor="middle" fill="#000000">2 A1</text></g>
<g class="lost"><rect x="0" y="0" width="11000" height="5500" fill="none" fill-opacity="0.55" stroke="#000000" stroke-width="100" stroke-dasharray="350 250"/><text transform="translate(5500 2750) rotate(0)" y="533" font-size="1600" text-anchor="middle" fill="#000000">gap</text></g>
<g class="lost"><rect x="28" y="5527" width="10945" height="10945" fill="none" fill-opacity="0.55" stroke="#000000" stroke-width="100" stroke-dasharray="350 250"/><text transform="translate(5500 10999) rotate(0)" y="533" font-size="1600" text-anchor="middle" fill="#000000">3 [W1]</text></g>
<rect x="11000" y="0" width="11000" height="24800" fill="none" stroke="#000000" stroke-width="180"/>
<rect x="0" y="0" width="11000" height="16500" fill="none" stroke="#000000" stroke-width="180"/>
<path class="ring" d="M21450 2500Q21450 600 16500 600Q11550 600 11550 2500" fill="none" stroke="#000000" stroke-width="160" stroke-dasharray="350 250"/>
<path class="ring" d="M21450 2500L21450 11300" fill="none" stroke="#000000" stroke-width="160" stroke-dasharray="none"/>
<path class="ring" d="M11550 2500L11550 11300" fill="none" stroke="#000000" stroke-width="160" stroke-dasharray="none"/>
<path class="ring" d="M21450 11300Q21450 13200 16500 13200Q11550 13200 11550 11300" fill="none" stroke="#000000" stroke-width="160" stroke-dasharray="none"/>
<path class="tie-bar" d="M21450 13360L11550 13360" fill="none" stroke="#000000" stroke-width="160" stroke-dasharray="none"/>
<rect x="0" y="0" width="11000" height="5500" fill="none" stroke="#ffffff" stroke-width="100"/>
<rect x="0" y="0" width="11000" height="5500" fill="none" fill-opacity="0.55" stroke="#000000" stroke-width="100" stroke-dasharray="350 250"/>
<rect x="28" y="5527" width="10945" height="10945" fill="none" stroke="#ffffff" stroke-width="100"/>
<rect x="28" y="5527" width="10945" height="10945" fill="none" fill-opacity="0.55" stroke="#000000" stroke-width="100" stroke-dasharray="350 250"/>
</g>
</svg>
