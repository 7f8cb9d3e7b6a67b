<svg xmlns="http://www.w3.org/2000/svg" viewBox="0 0 900 720" preserveAspectRatio="xMidYMid slice">
  <defs>
    <linearGradient id="sky" x2="0" y2="1">
      <stop stop-color="#f6eec4"/>
      <stop offset=".25" stop-color="#b5d3a0"/>
    </linearGradient>
    <path id="fir" d="M0-130 26-84H14L40-44H24L54 0H6V20H-6V0H-54L-24-44H-40L-14-84H-26Z"/>
    <g id="toadstool">
      <rect x="-4" y="-12" width="8" height="14" rx="3" fill="#f3e7cf"/>
      <path d="M-15-10a15 14 0 0 1 30 0Z" fill="#c9553f"/>
      <g fill="#f9efdc"><circle cx="-6" cy="-15" r="2"/><circle cx="2" cy="-19" r="2"/><circle cx="8" cy="-14" r="1.6"/></g>
    </g>
    <path id="grass" d="M0 0Q-2-10-9-14M0 0V-18M0 0Q3-9 10-13" fill="none" stroke="#8fbf7f" stroke-opacity=".4" stroke-width="2" stroke-linecap="round"/>
  </defs>
  <rect width="900" height="720" fill="url(#sky)"/>
  <circle cx="590" cy="62" r="34" fill="#fffae0"/>
  <g fill="#93bb8d">
    <use href="#fir" transform="translate(60 120) scale(.6)"/>
    <use href="#fir" transform="translate(250 112) scale(.55)"/>
    <use href="#fir" transform="translate(310 122) scale(.42)"/>
    <use href="#fir" transform="translate(555 156) scale(.45)"/>
    <use href="#fir" transform="translate(620 158) scale(.62)"/>
    <use href="#fir" transform="translate(810 130) scale(.6)"/>
    <path d="M0 130Q200 100 430 138T900 125V720H0Z"/>
  </g>
  <g fill="#629a6e">
    <use href="#fir" transform="translate(130 268) scale(1.1)"/>
    <use href="#fir" transform="translate(215 268) scale(.95)"/>
    <use href="#fir" transform="translate(290 266) scale(.6)"/>
    <use href="#fir" transform="translate(690 240) scale(1.05)"/>
    <use href="#fir" transform="translate(860 252) scale(1.2)"/>
    <path d="M0 240Q220 285 460 245T900 250V720H0Z"/>
  </g>
  <g fill="#3e7a55">
    <use href="#fir" transform="translate(40 412) scale(1.6)"/>
    <use href="#fir" transform="translate(175 396) scale(1.15)"/>
    <use href="#fir" transform="translate(665 436) scale(.85)"/>
    <use href="#fir" transform="translate(760 434) scale(1.55)"/>
    <path d="M0 410Q220 365 460 410T900 405V720H0Z"/>
  </g>
  <g fill="#285c41">
    <use href="#fir" transform="translate(125 586) scale(1.6)"/>
    <use href="#fir" transform="translate(730 556) scale(1.1)"/>
    <use href="#fir" transform="translate(860 568) scale(1.9)"/>
    <path d="M0 560Q240 600 470 565T900 565V720H0Z"/>
  </g>
  <use href="#grass" x="245" y="470"/>
  <use href="#grass" x="450" y="480"/>
  <use href="#grass" x="640" y="490"/>
  <use href="#grass" x="200" y="630"/>
  <use href="#grass" x="725" y="690"/>
  <use href="#toadstool" transform="translate(186 690) scale(1.4)"/>
  <use href="#toadstool" transform="translate(160 700) scale(.9)"/>
  <use href="#toadstool" transform="translate(706 625) scale(1.1)"/>
</svg>
