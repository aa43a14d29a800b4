<svg xmlns="http://www.w3.org/2000/svg" width="437" height="375" viewBox="0 0 35000 30000" font-family="monospace" font-size="1200">
<rect width="35000" height="30000" fill="#ffffff"/>
<text x="33000" y="4000" text-anchor="end">sample (← read right to left)</text>
<g id="wall" transform="translate(2000 6000)">
<g class="surviving"><rect x="20100" y="4700" width="8000" height="1600" fill="none" fill-opacity="0.55" stroke="#000000" stroke-width="100" stroke-dasharray="none"/><text transform="translate(24100 5500) rotate(0)" y="373" font-size="1120" text-anchor="middle" fill="#000000">1 N35</text></g>
<g class="surviving"><rect x="16100" y="4300" width="3200" height="2400" fill="none" fill-opacity="0.55" stroke="#000000" stroke-width="100" stroke-dasharray="none"/><text transform="translate(17700 5500) rotate(0)" y="387" font-size="1161" text-anchor="middle" fill="#000000">2 X1</text></g>
<g class="lost"><rect x="11300" y="1100" width="4400" height="8800" fill="none" fill-opacity="0.55" stroke="#000000" stroke-width="100" stroke-dasharray="350 250"/><text transform="translate(13500 5500) rotate(0)" y="533" font-size="1600" text-anchor="middle" fill="#000000">gap</text></g>
<g class="lost"><rect x="2900" y="1500" width="8000" height="8000" fill="none" fill-opacity="0.55" stroke="#000000" stroke-width="100" stroke-dasharray="350 250"/><text transform="translate(6900 5500) rotate(0)" y="533" font-size="1600" text-anchor="middle" fill="#000000">3 [A1]</text></g>
<g class="surviving"><rect x="27500" y="11500" width="3000" height="10000" fill="none" fill-opacity="0.55" stroke="#000000" stroke-width="100" stroke-dasharray="none"/><text transform="translate(29000 16500) rotate(-90)" y="533" font-size="1600" text-anchor="middle" fill="#000000">4 M17</text></g>
<g class="lost"><rect x="16000" y="11000" width="11000" height="11000" fill="none" fill-opacity="0.55" stroke="#000000" stroke-width="100" stroke-dasharray="350 250"/><text transform="translate(21500 16500) rotate(0)" y="533" font-size="1600" text-anchor="middle" fill="#000000">gap</text></g>
<g class="lost"><rect x="8500" y="12642" width="4000" height="3000" fill="none" fill-opacity="0.55" stroke="#000000" stroke-width="100" stroke-dasharray="350 250"/><text transform="translate(10500 14142) rotate(0)" y="322" font-size="967" text-anchor="middle" fill="#000000">5 [X1]</text></g>
<g class="surviving"><rect x="5500" y="18642" width="10000" height="2000" fill="none" fill-opacity="0.55" stroke="#000000" stroke-width="100" stroke-dasharray="none"/><text transform="translate(10500 19642) rotate(0)" y="466" font-size="1400" text-anchor="middle" fill="#000000">6 N35</text></g>
<rect x="0" y="0" width="31000" height="11000" fill="none" stroke="#000000" stroke-width="180"/>
<rect x="5000" y="11000" width="26000" height="11000" fill="none" stroke="#000000" stroke-width="180"/>
<path class="ring" d="M28500 550Q30400 550 30400 5500Q30400 10450 28500 10450" fill="none" stroke="#000000" stroke-width="160" stroke-dasharray="none"/>
<path class="ring" d="M28500 550L19700 550" fill="none" stroke="#000000" stroke-width="160" stroke-dasharray="none"/>
<path class="ring" d="M28500 10450L19700 10450" fill="none" stroke="#000000" stroke-width="160" stroke-dasharray="none"/>
<path class="ring" d="M19700 550L11300 550" fill="none" stroke="#000000" stroke-width="160" stroke-dasharray="none"/>
<path class="ring" d="M19700 10450L11300 10450" fill="none" stroke="#000000" stroke-width="160" stroke-dasharray="none"/>
<path class="ring" d="M11300 550L2500 550" fill="none" stroke="#000000" stroke-width="160" stroke-dasharray="350 250"/>
<path class="ring" d="M11300 10450L2500 10450" fill="none" stroke="#000000" stroke-width="160" stroke-dasharray="350 250"/>
<path class="ring" d="M2500 550Q600 550 600 5500Q600 10450 2500 10450" fill="none" stroke="#000000" stroke-width="160" stroke-dasharray="350 250"/>
<path class="tie-bar" d="M440 550L440 10450" fill="none" stroke="#000000" stroke-width="160" stroke-dasharray="350 250"/>
<rect x="11300" y="1100" width="4400" height="8800" fill="none" stroke="#ffffff" stroke-width="100"/>
<rect x="11300" y="1100" width="4400" height="8800" fill="none" fill-opacity="0.55" stroke="#000000" stroke-width="100" stroke-dasharray="350 250"/>
<rect x="16000" y="11000" width="11000" height="11000" fill="none" stroke="#ffffff" stroke-width="100"/>
<rect x="16000" y="11000" width="11000" height="11000" fill="none" fill-opacity="0.55" stroke="#000000" stroke-width="100" stroke-dasharray="350 250"/>
</g>
</svg>
