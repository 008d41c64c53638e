<svg xmlns="http://www.w3.org/2000/svg" width="960" height="640" viewBox="0 0 960 640" color-interpolation-filters="sRGB">
  <!-- A straight print that needs work: the sky is washed out, and the suit is too dark. -->
  <defs>
    <linearGradient id="sky" x2="0" y2="1"><stop stop-color="#b4b4b4"/><stop offset=".9" stop-color="#eee"/></linearGradient>
    <linearGradient id="far" x2="0" y2="1"><stop stop-color="#999"/><stop offset="1" stop-color="#bcbcbc"/></linearGradient>
    <linearGradient id="near" x2="0" y2="1"><stop stop-color="#666"/><stop offset="1" stop-color="#909090"/></linearGradient>
    <linearGradient id="lake" x2="0" y2="1"><stop stop-color="#cacaca"/><stop offset="1" stop-color="#989898"/></linearGradient>
    <linearGradient id="meadow" x2="0" y2="1"><stop stop-color="#929292"/><stop offset="1" stop-color="#686868"/></linearGradient>
    <linearGradient id="silk"><stop stop-color="#e2e2e2"/><stop offset=".6" stop-color="#fbfbfb"/><stop offset="1" stop-color="#d8d8d8"/></linearGradient>
    <linearGradient id="wool"><stop stop-color="#303030"/><stop offset="1" stop-color="#0e0e0e"/></linearGradient>
    <linearGradient id="tulle"><stop stop-color="#fff" stop-opacity=".12"/><stop offset="1" stop-color="#fff" stop-opacity=".75"/></linearGradient>
    <radialGradient id="sun"><stop stop-color="#fff"/><stop offset="1" stop-color="#fff" stop-opacity="0"/></radialGradient>
    <filter id="clouds" x="0" y="0" width="1" height="1">
      <feTurbulence type="fractalNoise" baseFrequency=".0036 .011" numOctaves="6" seed="11" result="noise"/>
      <feColorMatrix values="0 0 0 0 .56 0 0 0 0 .56 0 0 0 0 .56 3.4 0 0 0 -1.6"/>
      <feOffset dy="11" result="shade"/>
      <feColorMatrix in="noise" values="0 0 0 0 .98 0 0 0 0 .98 0 0 0 0 .98 5 0 0 0 -2.25"/>
      <feComposite in2="shade"/>
    </filter>
    <filter id="rock">
      <feTurbulence type="fractalNoise" baseFrequency=".018 .03" numOctaves="5" seed="4"/>
      <feDiffuseLighting surfaceScale="7"><feDistantLight azimuth="210" elevation="35"/></feDiffuseLighting>
      <feComposite in2="SourceGraphic" operator="arithmetic" k1=".3" k3=".84"/>
    </filter>
    <filter id="ripples">
      <feTurbulence type="fractalNoise" baseFrequency=".012 .5" numOctaves="3"/>
      <feColorMatrix values="1 0 0 0 0 1 0 0 0 0 1 0 0 0 0 0 0 0 0 1"/>
      <feComposite in2="SourceGraphic" operator="arithmetic" k1=".5" k3=".75"/>
    </filter>
    <filter id="grass">
      <feTurbulence type="fractalNoise" baseFrequency=".008 .045" numOctaves="4" seed="8"/>
      <feColorMatrix values="1 0 0 0 0 1 0 0 0 0 1 0 0 0 0 0 0 0 0 1"/>
      <feComposite in2="SourceGraphic" operator="arithmetic" k1="1" k3=".5" result="patches"/>
      <feTurbulence type="fractalNoise" baseFrequency=".45 .06" numOctaves="2" result="noise"/>
      <feColorMatrix values="1 0 0 0 0 0 0 0 0 .5 0 0 0 0 0 0 0 0 0 1" result="lift"/>
      <feDisplacementMap in="patches" in2="lift" scale="20" xChannelSelector="G" yChannelSelector="R" result="blades"/>
      <feColorMatrix in="noise" values="1 0 0 0 0 1 0 0 0 0 1 0 0 0 0 0 0 0 0 1"/>
      <feComposite in2="blades" operator="arithmetic" k1=".7" k3=".65"/>
    </filter>
    <filter id="leaves" x="-.5" y="-.3" width="2" height="1.6">
      <feTurbulence type="fractalNoise" baseFrequency=".14" numOctaves="3" result="noise"/>
      <feDisplacementMap in="SourceGraphic" in2="noise" scale="13" xChannelSelector="R" yChannelSelector="G" result="crown"/>
      <feDiffuseLighting in="noise" surfaceScale="4"><feDistantLight azimuth="300" elevation="30"/></feDiffuseLighting>
      <feComposite in2="crown" operator="arithmetic" k1="1.2" k3=".45"/>
    </filter>
    <filter id="soft" x="-.5" y="-.5" width="2" height="2"><feGaussianBlur stdDeviation="1.8"/></filter>
    <filter id="grain" x="0" y="0" width="1" height="1">
      <feGaussianBlur stdDeviation=".5" result="scene"/>
      <feTurbulence type="fractalNoise" baseFrequency=".8" numOctaves="2"/>
      <feColorMatrix values="1 0 0 0 0 1 0 0 0 0 1 0 0 0 0 0 0 0 0 1"/>
      <feComposite in2="scene" operator="arithmetic" k2=".08" k3="1" k4="-.04"/>
    </filter>
    <path id="cypress" d="M0 0C-22-20-16-90 0-140C16-90 22-20 0 0Z"/>
    <g id="daisies" fill="#e8e8e8" stroke="#444" stroke-width=".8">
      <path fill="none" d="M0 0q3 12 1 24M19-9q-3 14-1 28M37 5q2 9 0 18M-24 8q-2 9 1 17M58-4q3 12 0 22"/>
      <path stroke="#e8e8e8" stroke-width="4" stroke-linecap="round" d="M-1 0h3M18-9l3 1M36 5l3-1M-25 8h2M57-4h2"/>
    </g>
  </defs>
  <g filter="url(#grain)">
    <!-- The sky, the hills and the lake. -->
    <rect width="960" height="400" fill="url(#sky)"/>
    <rect y="-20" width="960" height="400" filter="url(#clouds)"/>
    <ellipse cx="450" cy="270" rx="400" ry="150" fill="url(#sun)"/>
    <path fill="url(#far)" filter="url(#rock)" d="M0 290l48-16 42 9 62-31 30 12 26-4 70 41 56 9 62 26 70 9 64-11 70-24 50 4 66-35 34 6 58-42 26 13 22-5 54 31 50 8V390H0Z"/>
    <rect y="380" width="960" height="130" fill="url(#lake)" filter="url(#ripples)"/>
    <path fill="url(#near)" filter="url(#rock)" d="M0 330l70-9 90 20 90 10 80 22 90 14H0ZM670 394l70-17 50-21 44-5 56-24 70-9v80Z"/>
    <path fill="#777" opacity=".35" filter="url(#soft)" d="M680 396l280 2v44l-80-6-70-16Z"/>

    <!-- The chapel. -->
    <g fill="#272727" filter="url(#leaves)">
      <use href="#cypress" x="66" y="446"/>
      <use href="#cypress" transform="translate(36 448) scale(.75)"/>
      <use href="#cypress" transform="translate(268 450) scale(.7)"/>
    </g>
    <g filter="url(#rock)">
      <path fill="#727272" d="M146 390h100v58H146Z"/>
      <path fill="#333" d="M140 360h92l20 32H140Z"/>
      <path fill="#595959" d="M102 332h32v116h-32Z"/>
      <path fill="#8a8a8a" d="M134 332h16v116h-16Z"/>
      <path fill="#2a2a2a" d="M97 334l29-62 9 62Z"/>
      <path fill="#505050" d="M135 334l-9-62 29 62Z"/>
    </g>
    <path fill="#161616" d="M112 366v-16a6 7 0 0 1 12 0v16ZM109 446v-28a9 11 0 0 1 18 0v28ZM139 366v-16a3 6 0 0 1 6 0v16ZM166 426v-17a5 7 0 0 1 10 0v17ZM193 426v-17a5 7 0 0 1 10 0v17ZM220 426v-17a5 7 0 0 1 10 0v17Z"/>
    <path stroke="#333" stroke-width="1.6" d="M126 274v-17M121 262h10M102 378h48"/>

    <!-- The meadow. -->
    <g filter="url(#grass)">
      <path fill="url(#meadow)" d="M-20 440Q200 428 420 456T980 462V680H-20Z"/>
      <ellipse cx="660" cy="584" rx="190" ry="19" fill="#3c3c3c" filter="url(#soft)"/>
    </g>

    <!-- The groom. -->
    <path fill="url(#wool)" d="M633 410l3 82 4 76-16 8v5h36l2-84 3-42 6 45 6 70-8 8 1 5h28l-1-14-2-78-2-81Z"/>
    <path fill="#a2a2a2" d="M646 272l2 22 19-6-4-22Z"/>
    <path fill="#bcbcbc" d="M630 244q-4 8-2 14l-3 10 5 1q1 5 3 6 1 8 8 7 16-3 22-16l-2-24Z"/>
    <path fill="#242424" d="M627 248q-6-12 10-17 22-6 30 12 4 14-3 28l-7-7q1-10-5-8l-3 5-4-13q-9-3-18 0Z"/>
    <path fill="#f0f0f0" d="M646 289l20-7 3 8-32 52-2-28Z"/>
    <path fill="url(#wool)" d="M668 287q22 9 27 30 3 28-3 60l6 54q-36 10-68-1l2-60q-2-30 3-42Z"/>
    <path fill="#151515" d="M639 291l7 3 6-3-1 9-6-3-7 3Z"/>
    <path fill="none" stroke="#484848" stroke-width="1.3" d="M667 290l-5 17-6 1 3 6-23 36M664 402l20-1M647 440l2 124M681 440l6 124"/>
    <circle cx="660" cy="316" r="3.6" fill="#f4f4f4"/>

    <!-- The bride. -->
    <g fill="url(#tulle)">
      <path d="M588 262C540 262 516 322 452 322S366 314 330 346C372 346 376 392 440 388S560 344 588 274Z"/>
      <path d="M588 264C556 290 540 352 478 372S404 400 378 430C430 416 462 446 516 408S578 320 590 276Z" opacity=".7"/>
    </g>
    <path fill="none" stroke="#fff" opacity=".7" d="M588 262C540 262 516 322 452 322S366 314 330 346M586 268C540 300 510 358 410 356M586 274C560 340 520 400 420 410"/>
    <path fill="#c2c2c2" d="M598 284q1 18-9 25-8 8-5 30l42 4q-2-18-15-32l2-20Z"/>
    <path fill="#cecece" d="M620 258q5 7 3 13l3 8-4 2q0 5-2 7-1 8-8 7-14-3-17-18l6-20Z"/>
    <path fill="#444" d="M623 263q-2-16-20-14-16 3-16 19-11 2-9 13 4 11 15 5 8 3 10-8 14-4 20-15Z"/>
    <path fill="none" stroke="#fafafa" stroke-width="4.5" stroke-linecap="round" stroke-dasharray="0 5.4" d="M604 250q-14 7-15 23"/>
    <path fill="url(#silk)" d="M584 333q22 4 40-3 9 10 3 22l-5 24C644 420 650 510 648 580Q590 596 520 590T388 574C490 548 540 470 568 410q8-20 22-35Z"/>
    <path fill="#bdbdbd" opacity=".8" filter="url(#soft)" d="M594 384C570 460 530 540 460 580 540 556 578 470 594 384ZM602 386C594 470 574 540 544 588 588 550 602 470 602 386ZM611 386C616 460 612 530 600 588 626 540 622 450 611 386ZM618 388C634 450 638 520 634 582 648 520 640 440 618 388Z"/>
    <path fill="none" stroke="#c4c4c4" stroke-width="4" d="M590 375q16 5 32 1"/>

    <!-- Their arms, and the daisies. -->
    <path fill="#b9b9b9" d="M591 316q10-6 14 6l7 36 21-24 8-7 4 5-6 9-23 32q-8 5-13-4Z"/>
    <path fill="url(#wool)" stroke="#3c3c3c" d="M670 310q16-8 20 10l-8 52q-3 8-12 11l-44 12-4-14 40-18Z"/>
    <path fill="#b2b2b2" d="M622 382l-15 3q-5 5 1 9l17-1Z"/>
    <path fill="#686868" filter="url(#grass)" d="M360 588q180 10 370-6v30H360Z" opacity=".75"/>
    <use href="#daisies" x="90" y="560"/>
    <use href="#daisies" x="800" y="548"/>
    <use href="#daisies" transform="translate(270 596) scale(-1.3 1.3)"/>
    <use href="#daisies" transform="translate(910 606) scale(-1.4 1.4)"/>
    <use href="#daisies" transform="translate(30 614) scale(1.5)"/>
    <use href="#daisies" transform="translate(290 512) scale(.7)"/>
    <use href="#daisies" transform="translate(190 490) scale(-.55 .55)"/>
    <use href="#daisies" transform="translate(890 504) scale(-.6 .6)"/>
  </g>
</svg>
