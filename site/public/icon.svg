<svg xmlns="http://www.w3.org/2000/svg" viewBox="0 0 32 32" fill="#c8402f">
  <path d="M9 15c2-5 14-5 15 1 1 5-3 7-4 11s-9 4-9-1c0-4 2-4-1-7-1-1-2-2-1-4Z"/>
  <circle cx="10" cy="6" r="4"/><circle cx="17.5" cy="5.5" r="2.7"/>
  <circle cx="23" cy="7.5" r="2.3"/><circle cx="27" cy="11.5" r="2"/>
</svg>
