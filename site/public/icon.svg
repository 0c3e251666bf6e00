<svg xmlns="http://www.w3.org/2000/svg" viewBox="0 0 32 32">
  <rect x="1" y="5" width="30" height="22" rx="2" fill="#fffaee" stroke="#6b4423" stroke-width="1.5"/>
  <path d="M2 11H30" stroke="#a8301f" stroke-width="1.5"/>
  <path d="M6 17H26M6 22H18" stroke="#23407c" stroke-width="2" stroke-linecap="round"/>
  <circle cx="22" cy="19" r="5" fill="#c22f45" opacity="0.6"/>
</svg>
