<style>
  text { font-family: Arial, Helvetica, sans-serif; fill: #222; text-anchor: middle }
  .title { font-size: 32px; font-weight: bold }
  .summary { font-size: 15px; fill: #555 }
  .role { font-size: 13px; font-style: italic; fill: #666; text-anchor: start }
  .rhyme { font-size: 12px; font-style: italic; fill: #555 }
  .chord { font-size: 17px; font-weight: bold; fill: #1d5c96 }
  .time { font: bold 27px Georgia, "Times New Roman", serif }
  .lyric { font-size: 19px }
  .stressed { font-size: 19px; font-weight: bold }
  .letter { font-size: 13px; font-weight: bold }
  .staff { stroke: #666; stroke-width: 1 }
  .ink { stroke: #222; stroke-width: 1.3; fill: none }
  /* Print on one page, since a page break could cut a staff in two. */
  @media print { svg:root { width: 100%; height: 100% } }
</style>
<defs>
  <g id="clef">
    <path d="M1 35C-5 33-5 23 3 23C13 23 14 40 1 41C-12 41-16 27-8 17C-2 10 7 4 7-6C7-12 5-16 3-16C-2-13-3-5-2 2L6 50C7 59-4 61-6 54" fill="none" stroke="#222" stroke-width="1.8" stroke-linecap="round"/>
    <path d="M-11 31C-12 18 0 13 6 1C4 13-9 18-11 31M-2 26C4 19 15 26 9 37C11 28 4 23-2 26" stroke="#222" stroke-width="1.2"/>
    <circle cx="-3.4" cy="52.5" r="3.6"/>
  </g>
  <path id="sharp" d="M-2.6-12h1.1v26h-1.1zM1.5-14h1.1v26h-1.1zM-5-4.5l10-3v3l-10 3zM-5 4.5l10-3v3l-10 3z"/>
  <path id="flat" fill-rule="evenodd" d="M-4-18h1.2v14.5C3-9 10-2-4 7zM-2.8 4.6C4-1 1-6-2.8-1.5z"/>
  <ellipse id="filled" rx="6.5" ry="4.6" transform="rotate(-22)"/>
  <path id="hollow" fill-rule="evenodd" transform="rotate(-22)" d="M-6.7 0a6.7 4.8 0 1 0 13.4 0a6.7 4.8 0 1 0-13.4 0M-5.2 0a5.2 2.3 0 1 0 10.4 0a5.2 2.3 0 1 0-10.4 0"/>
  <circle id="dot" r="2"/>
  <path id="flag_up" d="M0 0C1 9 14 12 7 28C10 17 4 13 0 11z"/>
  <path id="flag_down" d="M0 0C1-9 14-12 7-28C10-17 4-13 0-11z"/>
  <path id="bar_rest" d="M-7 10h14v5h-14z"/>
  <path id="half_rest" d="M-7 15h14v5h-14z"/>
  <path id="quarter_rest" d="M-2 5L5 14C0 19 0 21 5 28C-1 26-3 30 0 35C-8 30-5 23 1 25L-5 18C0 13 1 11-2 5z"/>
  <g id="eighth_rest">
    <circle cx="-2.5" cy="15" r="2.8"/>
    <path class="ink" d="M-3 17C0 18 3 16 5 13L0 30"/>
  </g>
</defs>
