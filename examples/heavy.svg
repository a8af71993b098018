<svg xmlns="http://www.w3.org/2000/svg" width="500" height="200" viewBox="-10 -10 500 200"
  color="#1f2937" font-family="DejaVu Sans Mono, Menlo, Consolas, monospace" font-size="16.6">
<rect class="paper" x="-10" y="-10" width="500" height="200" fill="#fff"/>
<g class="shapes" fill="#93b8ee" fill-opacity="0.25">
<path d="M225,34 A4,4 0 0 1 229,30 L291,30 A4,4 0 0 1 295,34 L295,66 A4,4 0 0 1 291,70 L229,70 A4,4 0 0 1 225,66 Z"/>
<path d="M365,34 A4,4 0 0 1 369,30 L451,30 A4,4 0 0 1 455,34 L455,66 A4,4 0 0 1 451,70 L369,70 A4,4 0 0 1 365,66 Z"/>
<path d="M15,74 A4,4 0 0 1 19,70 L85,70 L85,110 L15,110 Z"/>
<path d="M85,70 L151,70 A4,4 0 0 1 155,74 L155,110 L85,110 Z"/>
<path d="M15,110 L85,110 L85,150 L19,150 A4,4 0 0 1 15,146 Z"/>
<path d="M85,110 L155,110 L155,146 A4,4 0 0 1 151,150 L85,150 Z"/>
</g>
<g class="strokes" fill="none" stroke="currentColor" stroke-width="2" stroke-linecap="round" stroke-linejoin="round">
<path class="heavy" stroke-width="4" d="M10,30 L160,30"/>
<path class="heavy" stroke-width="4" d="M295,50 L360,50"/>
<path d="M360,50 L365,50"/>
<path d="M85,70 L85,150"/>
<path class="heavy" stroke-width="4" d="M255,70 L255,120"/>
<path d="M255,120 L255,130"/>
<path d="M405,70 L405,130"/>
<path d="M15,110 L155,110"/>
<path d="M210,130 L300,130"/>
<path class="heavy" stroke-width="4" d="M355,130 L395,130"/>
<path d="M395,130 L435,130"/>
<path class="heavy" stroke-width="4" d="M435,130 L475,130"/>
<path d="M215,170 L220,170"/>
<path class="heavy" stroke-width="4" d="M220,170 L270,170"/>
<path d="M215,180 L215,160"/>
<path class="heavy" stroke-width="4" d="M350,170 L400,170"/>
<path d="M400,170 L405,170"/>
<path d="M405,180 L405,160"/>
<path class="heavy" stroke-width="4" d="M225,34 A4,4 0 0 1 229,30 L291,30 A4,4 0 0 1 295,34 L295,66 A4,4 0 0 1 291,70 L229,70 A4,4 0 0 1 225,66 Z"/>
<path class="heavy" stroke-width="4" d="M365,34 A4,4 0 0 1 369,30 L451,30 A4,4 0 0 1 455,34 L455,66 A4,4 0 0 1 451,70 L369,70 A4,4 0 0 1 365,66 Z"/>
<path class="heavy" stroke-width="4" d="M19,70 L151,70"/>
<path d="M151,70 A4,4 0 0 1 155,74 L155,146 A4,4 0 0 1 151,150 L19,150 A4,4 0 0 1 15,146 L15,74 A4,4 0 0 1 19,70"/>
</g>
<g class="marks" fill="currentColor" stroke="currentColor" stroke-width="2" stroke-linejoin="round">
<polygon points="-1,0 -10,-3 -10,3" transform="translate(365,50) rotate(0)"/>
<polygon points="-1,0 -10,-3 -10,3" transform="translate(255,130) rotate(90)"/>
<polygon points="-1,0 -10,-3 -10,3" transform="translate(405,130) rotate(90)"/>
<polygon points="-1,0 -10,-3 -10,3" transform="translate(480,130) rotate(0)"/>
<polygon points="-1,0 -10,-3 -10,3" transform="translate(215,170) rotate(180)"/>
<polygon points="-1,0 -10,-3 -10,3" transform="translate(405,170) rotate(0)"/>
<circle class="hollow" cx="355" cy="130" r="4" fill="#fff"/>
<circle class="hollow" cx="395" cy="130" r="4" fill="#fff"/>
<circle class="hollow" cx="435" cy="130" r="4" fill="#fff"/>
</g>
<g class="labels" fill="currentColor">
<text x="10" y="15" textLength="70">Storage</text>
<text x="240" y="55" textLength="40">live</text>
<text x="380" y="55" textLength="60">backup</text>
<text x="30" y="95" textLength="40">type</text>
<text x="100" y="95" textLength="40">size</text>
<text x="30" y="135" textLength="40">disk</text>
<text x="100" y="135" textLength="40">2 TB</text>
<text x="280" y="175" textLength="60">x == y</text>
</g>
</svg>
