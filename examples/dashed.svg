<svg xmlns="http://www.w3.org/2000/svg" width="570" height="260" viewBox="-10 -10 570 260"
  color="#1f2937" font-family="DejaVu Sans Mono, Menlo, Consolas, monospace" font-size="16.6">
<rect class="paper" x="-10" y="-10" width="570" height="260" fill="#fff"/>
<g class="shapes" fill="#93b8ee" fill-opacity="0.25">
<path d="M15,14 A4,4 0 0 1 19,10 L101,10 A4,4 0 0 1 105,14 L105,46 A4,4 0 0 1 101,50 L19,50 A4,4 0 0 1 15,46 Z"/>
<path d="M215,14 A4,4 0 0 1 219,10 L301,10 A4,4 0 0 1 305,14 L305,46 A4,4 0 0 1 301,50 L219,50 A4,4 0 0 1 215,46 Z"/>
<path d="M375,14 A4,4 0 0 1 379,10 L491,10 A4,4 0 0 1 495,14 L495,46 A4,4 0 0 1 491,50 L379,50 A4,4 0 0 1 375,46 Z"/>
<path d="M395,120 A10,10 0 0 1 405,110 L465,110 A10,10 0 0 1 475,120 L475,140 A10,10 0 0 1 465,150 L405,150 A10,10 0 0 1 395,140 Z"/>
<path d="M325,200 A10,10 0 0 1 335,190 L395,190 A10,10 0 0 1 405,200 L405,220 A10,10 0 0 1 395,230 L335,230 A10,10 0 0 1 325,220 Z"/>
<path d="M455,190 L545,190 L545,220 A10,10 0 0 1 535,230 L465,230 A10,10 0 0 1 455,220 Z"/>
</g>
<g class="strokes" fill="none" stroke="currentColor" stroke-width="2" stroke-linecap="round" stroke-linejoin="round">
<path class="dashed" stroke-dasharray="5.72 5" d="M305,30 L375,30"/>
<path class="dashed" stroke-dasharray="6.924 5" d="M55,50 L55,200"/>
<path class="dashed" stroke-dasharray="6.924 5" d="M255,50 L255,200"/>
<path class="dashed" stroke-dasharray="5.84 5" d="M435,50 L435,110"/>
<path d="M55,90 L110,90"/>
<path d="M180,90 L255,90"/>
<path class="dashed" stroke-dasharray="6.67 5" d="M55,130 L120,130"/>
<path class="dashed" stroke-dasharray="7 5" d="M200,130 L255,130"/>
<path class="dashed" stroke-dasharray="6.67 5" d="M55,170 L120,170"/>
<path class="dashed" stroke-dasharray="6.67 5" d="M190,170 L255,170"/>
<path class="dashed" stroke-dasharray="6 5" d="M405,210 L455,210"/>
<path d="M15,14 A4,4 0 0 1 19,10 L101,10 A4,4 0 0 1 105,14 L105,46 A4,4 0 0 1 101,50 L19,50 A4,4 0 0 1 15,46 Z"/>
<path d="M215,14 A4,4 0 0 1 219,10 L301,10 A4,4 0 0 1 305,14 L305,46 A4,4 0 0 1 301,50 L219,50 A4,4 0 0 1 215,46 Z"/>
<path class="dashed" stroke-dasharray="6.783 5" d="M375,14 A4,4 0 0 1 379,10 L491,10 A4,4 0 0 1 495,14 L495,46 A4,4 0 0 1 491,50 L379,50 A4,4 0 0 1 375,46 Z"/>
<path class="dashed" stroke-dasharray="6.992 5" d="M395,120 A10,10 0 0 1 405,110 L465,110 A10,10 0 0 1 475,120 L475,140 A10,10 0 0 1 465,150 L405,150 A10,10 0 0 1 395,140 Z"/>
<path d="M405,200 L405,220"/>
<path class="dashed" stroke-dasharray="6.547 5" d="M405,220 A10,10 0 0 1 395,230 L335,230 A10,10 0 0 1 325,220 L325,200 A10,10 0 0 1 335,190 L395,190 A10,10 0 0 1 405,200"/>
<path class="dashed" stroke-dasharray="6.656 5" d="M455,190 L545,190 L545,220 A10,10 0 0 1 535,230 L465,230 A10,10 0 0 1 455,220 Z"/>
</g>
<g class="marks" fill="currentColor" stroke="currentColor" stroke-width="2" stroke-linejoin="round">
<polygon points="-1,0 -10,-3 -10,3" transform="translate(375,30) rotate(0)"/>
<polygon points="-1,0 -10,-3 -10,3" transform="translate(255,90) rotate(0)"/>
<polygon points="-1,0 -10,-3 -10,3" transform="translate(435,110) rotate(90)"/>
<polygon points="-1,0 -10,-3 -10,3" transform="translate(55,130) rotate(180)"/>
<polygon points="-1,0 -10,-3 -10,3" transform="translate(55,170) rotate(180)"/>
<polygon points="-1,0 -10,-3 -10,3" transform="translate(455,210) rotate(0)"/>
</g>
<g class="labels" fill="currentColor">
<text x="30" y="35" textLength="60">client</text>
<text x="230" y="35" textLength="60">server</text>
<text x="400" y="35" textLength="70">planned</text>
<text x="120" y="95" textLength="50">GET /</text>
<text x="130" y="135" textLength="60">200 OK</text>
<text x="410" y="135" textLength="50">cache</text>
<text x="130" y="175" textLength="50">event</text>
<text x="340" y="215" textLength="50">draft</text>
<text x="470" y="215" textLength="50">id: 7</text>
<text x="10" y="235" textLength="280">Loading... and a - - b stay.</text>
</g>
</svg>
