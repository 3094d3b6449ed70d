<svg xmlns="http://www.w3.org/2000/svg" viewBox="0 0 32 32">
  <rect width="32" height="32" rx="6" fill="#241719"/>
  <path d="M15 0h2v7h4l3 3v3H8v-3l3-3h4z" fill="#ffc233"/>
  <path d="M8 14h10l4 5 6 1v5H4v-6z" fill="#1f86ff"/>
  <circle cx="10" cy="25" r="3" fill="#fff3dc"/>
  <circle cx="23" cy="25" r="3" fill="#fff3dc"/>
</svg>
