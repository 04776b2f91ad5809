<svg xmlns="http://www.w3.org/2000/svg" viewBox="-20 -20 40 40">
  <circle r="19" fill="#f5b800"/>
  <circle r="15" fill="#ffd94a" stroke="#fffbe6" stroke-width="2.5"/>
  <path d="M-15 0H15M0-15V15M-11-11 11 11M-11 11 11-11" stroke="#fffbe6" stroke-width="2" transform="rotate(15)"/>
</svg>
