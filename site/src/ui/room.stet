// The nursery behind the baby. It's 800 units wide and 440 high.

pub view Room() {
  <rect width="800" height="440" fill="#fbe9d7"/>
  for i in 0..10 {
    <rect x={20 + i * 80} width="40" height="290" fill="#fdf0e2"/>
  }
  <rect y="290" width="800" height="150" fill="#e2b98c"/>
  <path d="M0 322H800M0 362H800M0 410H800" stroke="#d5a977" stroke-width="2"/>
  <rect y="274" width="800" height="18" fill="#fffaf2"/>
  <Casement/>
  <Mobile/>
  <Rug/>
  <Blocks/>
  <Cat/>
}

view Casement() {
  <g transform="translate(56 40)">
    <rect width="124" height="140" rx="8" fill="#c4e5f2"/>
    <circle cx="34" cy="38" r="17" fill="#ffdf80"/>
    <path d="M68 56a10 10 0 0 1 6-18a14 14 0 0 1 27-2a10 10 0 0 1 5 20Z" fill="white"/>
    <path d="M0 118Q40 90 76 114T124 108V140H0Z" fill="#b3d9a4"/>
    <path d="M0 0H124V140H0ZM62 0V140M0 72H124" fill="none" stroke="#fffaf2" stroke-width="7"/>
    <path
      d="M-22-10H22Q20 56-6 84Q6 120 2 158H-22ZM146-10H102Q104 56 130 84Q118 120 122 158H146Z"
      fill="#f2a99b"
    />
    <path d="M-30-10H154" stroke="#b98a5e" stroke-width="6" stroke-linecap="round"/>
  </g>
}

view Mobile() {
  <g transform="translate(690 0)">
    <g class="swaying">
      <path d="M0 0V88M-52 84V54Q0 24 52 54V74" fill="none" stroke="#b98a5e" stroke-width="2.5"/>
      <path d="M-48 80a17 17 0 1 0 12 26a14 14 0 0 1-12-26Z" fill="#f4c453"/>
      <path d="M0 86l6 12 13 2-9 10 2 13-12-6-12 6 2-13-9-10 13-2Z" fill="#f2a99b"/>
      <path d="M38 96a8 8 0 0 1 2-15a12 12 0 0 1 23-1a8 8 0 0 1 3 16Z" fill="#9fd0e0"/>
    </g>
  </g>
}

view Rug() {
  <g transform="translate(400 358)">
    <ellipse cy="5" rx="340" ry="66" fill="#c99a68"/>
    <ellipse rx="340" ry="66" fill="#e58f7e"/>
    <ellipse rx="322" ry="58" fill="none" stroke="#fff3e0" stroke-width="3" stroke-dasharray="9 8"/>
    <ellipse rx="300" ry="50" fill="#f6cf7d"/>
    <ellipse rx="272" ry="41" fill="#fff3e0"/>
    <ellipse cy="8" rx="205" ry="15" fill="#efdcc0"/>
  </g>
}

view Blocks() {
  <g transform="translate(26 270)" class="blocks">
    <rect y="8" width="34" height="34" rx="5" fill="#9fd0e0"/>
    <rect x="38" y="8" width="34" height="34" rx="5" fill="#f4c453"/>
    <rect x="19" y="-27" width="34" height="34" rx="5" fill="#f2a99b"/>
    <text x="36" y="-2">"T"</text>
    <text x="17" y="33">"O"</text>
    <text x="55" y="33">"E"</text>
  </g>
}

view Cat() {
  <g transform="translate(722 308)" fill="#8d8794">
    <path
      class="tail"
      d="M24-6Q58-6 52-42"
      fill="none"
      stroke="#8d8794"
      stroke-width="10"
      stroke-linecap="round"
    />
    <path d="M-26 0Q-34-50-8-62Q30-56 34-14Q34 0 22 0Z"/>
    <path d="M-38-76L-37-106L-19-94H-5L13-106L14-76Q14-54-12-54T-38-76Z"/>
    <path d="M-21-1Q-28-34-13-50Q0-34-5-1Z" fill="#f4eff0"/>
    <path d="M-31-78h11M-6-78h11" stroke="#2f2a35" stroke-width="2.5" stroke-linecap="round"/>
    <path d="M-30-77a4.5 4.5 0 0 0 9 0M-5-77a4.5 4.5 0 0 0 9 0" fill="#f4d873"/>
    <path d="M-16-70h7l-3.5 4Z" fill="#f2a99b"/>
  </g>
}
