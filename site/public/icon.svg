<svg xmlns="http://www.w3.org/2000/svg" viewBox="-26 -26 52 52">
  <rect x="-26" y="-26" width="52" height="52" rx="11" fill="#181e2a"/>
  <path fill="#e9b949" d="M 0 -17 C -10 -17 -12 -9 -12.5 0 C -13 7 -15 10 -18 13 Q -19 16 -15 16 H 15 Q 19 16 18 13 C 15 10 13 7 12.5 0 C 12 -9 10 -17 0 -17 Z"/>
</svg>
