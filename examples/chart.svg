<svg xmlns="http://www.w3.org/2000/svg" viewBox="0 0 950 760"
  font-family="sans-serif" font-size="16" text-anchor="middle" fill="#33262b">
<rect width="950" height="760" fill="#fff"/>
<g transform="translate(95 75)">
<rect x="-70" y="-50" width="140" height="105" rx="30" fill="#f6c9a0"/>
<g stroke="#33262b" stroke-width="4" stroke-linecap="round" stroke-linejoin="round">
<path d="M-27-6Q0 14 27-6" fill="none"/>
</g>
<text y="84" font-size="22" font-weight="bold">rest</text>

</g><g transform="translate(285 75)">
<rect x="-70" y="-50" width="140" height="105" rx="30" fill="#f6c9a0"/>
<g stroke="#33262b" stroke-width="4" stroke-linecap="round" stroke-linejoin="round">
<path d="M-31-1Q-12-11 0-7Q12-11 31-1Q0 17-31-1Z" fill="#d9646c" stroke-width="3"/>
<path d="M-31-1Q0 2 31-1M-34-6Q-37-1-34 4M34-6Q37-1 34 4" fill="none"/>
</g>
<text y="84" font-size="22" font-weight="bold">closed</text>
<text y='112'><tspan font-weight='bold'>M</tspan> as in mat</text><text y='134'><tspan font-weight='bold'>B</tspan> as in bat</text><text y='156'><tspan font-weight='bold'>P</tspan> as in pat</text>
</g><g transform="translate(475 75)">
<rect x="-70" y="-50" width="140" height="105" rx="30" fill="#f6c9a0"/>
<g stroke="#33262b" stroke-width="4" stroke-linecap="round" stroke-linejoin="round">
<path d="M-29-13Q0-21 29-13C31 46-31 46-29-13Z" fill="#6b1d2c"/>
<g stroke="none">
  <path d="M-22-13Q0-18 22-13L20-6H-20Z" fill="#fff"/>
  <path d="M-16 23Q0 5 16 23Q0 35-16 23Z" fill="#f0838c"/>
</g>
</g>
<text y="84" font-size="22" font-weight="bold">open</text>
<text y='112'><tspan font-weight='bold'>AA</tspan> as in father</text><text y='134'><tspan font-weight='bold'>AE</tspan> as in cat</text><text y='156'><tspan font-weight='bold'>AW</tspan> as in cow</text><text y='178'><tspan font-weight='bold'>AY</tspan> as in my</text>
</g><g transform="translate(665 75)">
<rect x="-70" y="-50" width="140" height="105" rx="30" fill="#f6c9a0"/>
<g stroke="#33262b" stroke-width="4" stroke-linecap="round" stroke-linejoin="round">
<path d="M-28-9Q0-14 28-9C23 23-23 23-28-9Z" fill="#6b1d2c"/>
<g stroke="none">
  <path d="M-21-8Q0-11 21-8L19-3H-19Z" fill="#fff"/>
  <path d="M-12 10Q0 2 12 10Q0 16-12 10Z" fill="#f0838c"/>
</g>
</g>
<text y="84" font-size="22" font-weight="bold">ajar</text>
<text y='112'><tspan font-weight='bold'>AH</tspan> as in cup</text><text y='134'><tspan font-weight='bold'>EH</tspan> as in bed</text><text y='156'><tspan font-weight='bold'>EY</tspan> as in day</text><text y='178'><tspan font-weight='bold'>HH</tspan> as in hat</text><text y='200'><tspan font-weight='bold'>K</tspan> as in key</text><text y='222'><tspan font-weight='bold'>G</tspan> as in go</text><text y='244'><tspan font-weight='bold'>NG</tspan> as in sing</text>
</g><g transform="translate(855 75)">
<rect x="-70" y="-50" width="140" height="105" rx="30" fill="#f6c9a0"/>
<g stroke="#33262b" stroke-width="4" stroke-linecap="round" stroke-linejoin="round">
<path d="M-40-11Q0-7 40-11C30 22-30 22-40-11Z" fill="#6b1d2c"/>
<path d="M-35-8Q0-5 35-8L31-1Q0 2-31-1ZM-20 7H20Q0 16-20 7Z" fill="#fff" stroke="none"/>
</g>
<text y="84" font-size="22" font-weight="bold">wide</text>
<text y='112'><tspan font-weight='bold'>IY</tspan> as in see</text><text y='134'><tspan font-weight='bold'>IH</tspan> as in sit</text><text y='156'><tspan font-weight='bold'>Y</tspan> as in yes</text>
</g><g transform="translate(95 455)">
<rect x="-70" y="-50" width="140" height="105" rx="30" fill="#f6c9a0"/>
<g stroke="#33262b" stroke-width="4" stroke-linecap="round" stroke-linejoin="round">
<ellipse cy="4" rx="18" ry="21" fill="#6b1d2c"/>
<path d="M-10 18Q0 7 10 18Q0 28-10 18Z" fill="#f0838c" stroke="none"/>
</g>
<text y="84" font-size="22" font-weight="bold">round</text>
<text y='112'><tspan font-weight='bold'>AO</tspan> as in saw</text><text y='134'><tspan font-weight='bold'>OW</tspan> as in go</text><text y='156'><tspan font-weight='bold'>OY</tspan> as in boy</text><text y='178'><tspan font-weight='bold'>ER</tspan> as in her</text>
</g><g transform="translate(285 455)">
<rect x="-70" y="-50" width="140" height="105" rx="30" fill="#f6c9a0"/>
<g stroke="#33262b" stroke-width="4" stroke-linecap="round" stroke-linejoin="round">
<ellipse cy="1" rx="15" ry="14" fill="#d9646c" stroke-width="3"/>
<ellipse cy="1" rx="6" ry="6" fill="#6b1d2c" stroke-width="2"/>
</g>
<text y="84" font-size="22" font-weight="bold">pucker</text>
<text y='112'><tspan font-weight='bold'>UW</tspan> as in too</text><text y='134'><tspan font-weight='bold'>UH</tspan> as in book</text><text y='156'><tspan font-weight='bold'>W</tspan> as in we</text><text y='178'><tspan font-weight='bold'>R</tspan> as in red</text>
</g><g transform="translate(475 455)">
<rect x="-70" y="-50" width="140" height="105" rx="30" fill="#f6c9a0"/>
<g stroke="#33262b" stroke-width="4" stroke-linecap="round" stroke-linejoin="round">
<path d="M-29-9Q0-13 29-9Q33 10 0 11Q-33 10-29-9Z" fill="#fff"/>
<path d="M-28-1Q0 2 28-1" fill="none" stroke-width="2"/>
</g>
<text y="84" font-size="22" font-weight="bold">teeth</text>
<text y='112'><tspan font-weight='bold'>T</tspan> as in tea</text><text y='134'><tspan font-weight='bold'>D</tspan> as in do</text><text y='156'><tspan font-weight='bold'>N</tspan> as in no</text><text y='178'><tspan font-weight='bold'>S</tspan> as in so</text><text y='200'><tspan font-weight='bold'>Z</tspan> as in zoo</text><text y='222'><tspan font-weight='bold'>SH</tspan> as in she</text><text y='244'><tspan font-weight='bold'>ZH</tspan> as in vision</text><text y='266'><tspan font-weight='bold'>CH</tspan> as in chin</text><text y='288'><tspan font-weight='bold'>JH</tspan> as in jam</text>
</g><g transform="translate(665 455)">
<rect x="-70" y="-50" width="140" height="105" rx="30" fill="#f6c9a0"/>
<g stroke="#33262b" stroke-width="4" stroke-linecap="round" stroke-linejoin="round">
<path d="M-26-4Q0 24 26-4Z" fill="#d9646c" stroke-width="3"/>
<path d="M-16-9V2Q0 5 16 2V-9M0-9V3" fill="#fff" stroke-width="2"/>
<path d="M-29-4Q0-16 29-4" fill="none"/>
</g>
<text y="84" font-size="22" font-weight="bold">bite</text>
<text y='112'><tspan font-weight='bold'>F</tspan> as in fan</text><text y='134'><tspan font-weight='bold'>V</tspan> as in van</text>
</g><g transform="translate(855 455)">
<rect x="-70" y="-50" width="140" height="105" rx="30" fill="#f6c9a0"/>
<g stroke="#33262b" stroke-width="4" stroke-linecap="round" stroke-linejoin="round">
<path d="M-27-11Q0-17 27-11C27 32-27 32-27-11Z" fill="#6b1d2c"/>
<g stroke="none">
  <path d="M-21-10Q0-14 21-10L19-4H-19Z" fill="#fff"/>
  <path d="M-13 15C-13-13 13-13 13 15Q0 23-13 15Z" fill="#f0838c"/>
</g>
<path d="M0 3V13" stroke="#c4515e" stroke-width="2"/>
</g>
<text y="84" font-size="22" font-weight="bold">tongue</text>
<text y='112'><tspan font-weight='bold'>L</tspan> as in let</text><text y='134'><tspan font-weight='bold'>TH</tspan> as in thin</text><text y='156'><tspan font-weight='bold'>DH</tspan> as in this</text>
</g>
</svg>
