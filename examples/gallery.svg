<svg xmlns="http://www.w3.org/2000/svg" width="740" height="560" viewBox="-10 -10 740 560"
  color="#1f2937" font-family="DejaVu Sans Mono, Menlo, Consolas, monospace" font-size="16.6">
<rect class="paper" x="-10" y="-10" width="740" height="560" fill="#fff"/>
<g class="shapes" fill="#93b8ee" fill-opacity="0.25">
<path d="M15,20 A10,10 0 0 1 25,10 L105,10 A10,10 0 0 1 115,20 L115,40 A10,10 0 0 1 105,50 L25,50 A10,10 0 0 1 15,40 Z"/>
<path d="M185,14 A4,4 0 0 1 189,10 L331,10 A4,4 0 0 1 335,14 L335,46 A4,4 0 0 1 331,50 L189,50 A4,4 0 0 1 185,46 Z"/>
<path d="M405,30 A20,20 0 0 1 425,10 L475,10 A20,20 0 0 1 495,30 A20,20 0 0 1 475,50 L425,50 A20,20 0 0 1 405,30 Z"/>
<path d="M443,94 Q445,90 447,94 L465,130 L445,170 L425,130 Z"/>
<path d="M185,114 A4,4 0 0 1 189,110 L255,110 L255,150 L185,150 Z"/>
<path d="M255,110 L331,110 A4,4 0 0 1 335,114 L335,150 L255,150 Z"/>
<path d="M185,150 L255,150 L255,190 L189,190 A4,4 0 0 1 185,186 Z"/>
<path d="M255,150 L335,150 L335,186 A4,4 0 0 1 331,190 L255,190 Z"/>
<path d="M535,210 A20,20 0 0 1 555,190 A20,20 0 0 1 575,210 A20,20 0 0 1 555,230 A20,20 0 0 1 535,210 Z"/>
<path d="M15,240 A10,10 0 0 1 25,230 L185,230 A10,10 0 0 1 195,240 L195,320 A10,10 0 0 1 185,330 L25,330 A10,10 0 0 1 15,320 Z"/>
<path d="M245,234 A4,4 0 0 1 249,230 L325,230 L325,270 L245,270 Z"/>
<path d="M325,230 L381,230 A4,4 0 0 1 385,234 L385,270 L325,270 Z"/>
<path d="M45,274 A4,4 0 0 1 49,270 L161,270 A4,4 0 0 1 165,274 L165,306 A4,4 0 0 1 161,310 L49,310 A4,4 0 0 1 45,306 Z"/>
<path d="M245,270 L325,270 L325,310 L255,310 A10,10 0 0 1 245,300 Z"/>
<path d="M325,270 L385,270 L385,300 A10,10 0 0 1 375,310 L325,310 Z"/>
<path d="M475,270 L545,270 L525,310 L495,310 Z"/>
<path d="M260,360 L280,360 L290,380 L280,400 L260,400 L250,380 Z"/>
<path d="M413,354 Q415,350 419,350 L485,350 L465,390 L395,390 Z"/>
<path d="M485,350 L485,406 Q485,410 483,414 L465,450 L465,390 Z"/>
<path d="M60,360 L90,420 L30,420 Z"/>
<path d="M135,380 L195,380 L195,420 L135,420 Z"/>
<path d="M290,380 L310,380 L320,400 L310,420 L290,420 L280,400 Z"/>
<path d="M260,400 L280,400 L290,420 L280,440 L260,440 L250,420 Z"/>
<path d="M395,390 L465,390 L465,450 L399,450 A4,4 0 0 1 395,446 Z"/>
<path d="M540,460 Q545,450 555,450 L575,450 Q585,450 590,460 L600,480 L590,500 Q585,510 575,510 L555,510 Q545,510 540,500 L530,480 Z"/>
</g>
<g class="strokes" fill="none" stroke="currentColor" stroke-width="2" stroke-linecap="round" stroke-linejoin="round">
<path d="M115,30 L185,30"/>
<path d="M335,30 L405,30"/>
<path d="M65,50 L65,120 A10,10 0 0 0 75,130 L185,130"/>
<path d="M255,50 L255,190"/>
<path d="M335,130 L425,130"/>
<path d="M425,130 L445,170"/>
<path d="M425,130 L443,94 Q445,90 447,94 L465,130"/>
<path d="M465,130 L545,130 A10,10 0 0 1 555,140 L555,190"/>
<path d="M465,130 L445,170"/>
<path d="M185,150 L335,150"/>
<path d="M445,170 L445,200 A10,10 0 0 0 455,210 L535,210"/>
<path d="M325,230 L325,310"/>
<path d="M245,270 L385,270"/>
<path d="M445,270 L545,270 L525,310 L495,310 L475,270"/>
<path d="M195,290 L245,290"/>
<path d="M485,350 L485,406 Q485,410 483,414 L465,450"/>
<path d="M485,350 L465,390"/>
<path d="M485,350 L419,350 Q415,350 413,354 L395,390"/>
<path d="M290,380 L310,380 L320,400 L310,420 L290,420"/>
<path d="M290,380 L280,400"/>
<path d="M290,380 L280,360 L260,360 L250,380 L260,400"/>
<path d="M575,370 L600,370"/>
<path d="M575,360 L575,400 A10,10 0 0 0 585,410 L600,410"/>
<path d="M260,400 L280,400"/>
<path d="M260,400 L250,420 L260,440 L280,440 L290,420"/>
<path d="M280,400 L290,420"/>
<path d="M395,390 L465,390"/>
<path d="M395,390 L395,446 A4,4 0 0 0 399,450 L465,450"/>
<path d="M465,390 L465,450"/>
<path d="M615,380 A10,10 0 0 0 625,390 L640,390"/>
<path d="M60,480 L70,460"/>
<path d="M90,480 L80,460"/>
<path d="M120,480 L145,480 L145,460 L175,460 L175,480 L205,480 L205,460 L235,460 L235,480 L260,480"/>
<path d="M295,490 L350,490"/>
<path d="M295,500 L295,480"/>
<path d="M420,490 L475,490"/>
<path d="M475,500 L475,480"/>
<path d="M15,20 A10,10 0 0 1 25,10 L105,10 A10,10 0 0 1 115,20 L115,40 A10,10 0 0 1 105,50 L25,50 A10,10 0 0 1 15,40 Z"/>
<path d="M185,14 A4,4 0 0 1 189,10 L331,10 A4,4 0 0 1 335,14 L335,46 A4,4 0 0 1 331,50 L189,50 A4,4 0 0 1 185,46 Z"/>
<path d="M405,30 A20,20 0 0 1 425,10 L475,10 A20,20 0 0 1 495,30 A20,20 0 0 1 475,50 L425,50 A20,20 0 0 1 405,30 Z"/>
<path d="M185,114 A4,4 0 0 1 189,110 L331,110 A4,4 0 0 1 335,114 L335,186 A4,4 0 0 1 331,190 L189,190 A4,4 0 0 1 185,186 Z"/>
<path d="M535,210 A20,20 0 0 1 555,190 A20,20 0 0 1 575,210 A20,20 0 0 1 555,230 A20,20 0 0 1 535,210 Z"/>
<path d="M15,240 A10,10 0 0 1 25,230 L185,230 A10,10 0 0 1 195,240 L195,320 A10,10 0 0 1 185,330 L25,330 A10,10 0 0 1 15,320 Z"/>
<path d="M245,234 A4,4 0 0 1 249,230 L381,230 A4,4 0 0 1 385,234 L385,300 A10,10 0 0 1 375,310 L255,310 A10,10 0 0 1 245,300 Z"/>
<path d="M45,274 A4,4 0 0 1 49,270 L161,270 A4,4 0 0 1 165,274 L165,306 A4,4 0 0 1 161,310 L49,310 A4,4 0 0 1 45,306 Z"/>
<path d="M60,360 L90,420 L30,420 Z"/>
<path d="M135,380 L195,380 L195,420 L135,420 Z"/>
<path d="M540,460 Q545,450 555,450 L575,450 Q585,450 590,460 L600,480 L590,500 Q585,510 575,510 L555,510 Q545,510 540,500 L530,480 Z"/>
</g>
<g class="marks" fill="currentColor" stroke="currentColor" stroke-width="2" stroke-linejoin="round">
<polygon points="-1,0 -10,-3 -10,3" transform="translate(185,30) rotate(0)"/>
<polygon points="-1,0 -10,-3 -10,3" transform="translate(405,30) rotate(0)"/>
<polygon points="-1,0 -10,-3 -10,3" transform="translate(65,50) rotate(-90)"/>
<polygon points="-1,0 -10,-3 -10,3" transform="translate(255,110) rotate(90)"/>
<polygon points="-1,0 -10,-3 -10,3" transform="translate(425,130) rotate(0)"/>
<polygon points="-1,0 -10,-3 -10,3" transform="translate(555,190) rotate(90)"/>
<polygon points="-1,0 -10,-3 -10,3" transform="translate(535,210) rotate(0)"/>
<polygon points="-1,0 -10,-3 -10,3" transform="translate(195,290) rotate(180)"/>
<polygon points="-1,0 -10,-3 -10,3" transform="translate(295,490) rotate(180)"/>
<polygon points="-1,0 -10,-3 -10,3" transform="translate(475,490) rotate(0)"/>
<circle class="hollow" cx="445" cy="270" r="4" fill="#fff"/>
<circle class="hollow" cx="475" cy="270" r="4" fill="#fff"/>
<circle class="hollow" cx="505" cy="270" r="4" fill="#fff"/>
<circle cx="545" cy="270" r="3"/>
<circle class="hollow" cx="495" cy="310" r="4" fill="#fff"/>
<circle class="hollow" cx="525" cy="310" r="4" fill="#fff"/>
</g>
<g class="labels" fill="currentColor">
<text x="30" y="35" textLength="70">Browser</text>
<text x="200" y="35" textLength="130">load-balancer</text>
<text x="420" y="35" textLength="50">cache</text>
<text x="90" y="95" textLength="90">read-only</text>
<text x="500" y="115" textLength="30">yes</text>
<text x="200" y="135" textLength="30">a-b</text>
<text x="270" y="135" textLength="50">--dry</text>
<text x="440" y="135" textLength="10">?</text>
<text x="200" y="175" textLength="20">-5</text>
<text x="260" y="175" textLength="60">and/or</text>
<text x="550" y="215" textLength="10">x</text>
<text x="470" y="235" textLength="20">no</text>
<text x="30" y="255" textLength="50">outer</text>
<text x="260" y="255" textLength="40">日本</text>
<text x="340" y="255" textLength="30">é-ü</text>
<text x="570" y="275" textLength="40">main</text>
<text x="60" y="295" textLength="100">snake_case</text>
<text x="260" y="295" textLength="30">C++</text>
<text x="340" y="295" textLength="20">v2</text>
<text x="570" y="315" textLength="50">topic</text>
<text x="570" y="355" textLength="40">root</text>
<text x="610" y="375" textLength="40">src/</text>
<text x="650" y="395" textLength="60">main.c</text>
<text x="610" y="415" textLength="60">README</text>
<text x="70" y="455" textLength="10">8</text>
<text x="50" y="495" textLength="10">3</text>
<text x="90" y="495" textLength="10">9</text>
<text x="360" y="495" textLength="50">40 mm</text>
<text x="10" y="535" textLength="710">A well-known v, &quot;quoted&quot; text, and/or x^2 &lt;= y... all stay as they are.</text>
</g>
</svg>
