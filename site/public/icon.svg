<svg xmlns="http://www.w3.org/2000/svg" viewBox="0 0 32 32">
  <rect width="32" height="32" rx="7" fill="#16222c"/>
  <path d="M16 3v11H7z" fill="#fbf3df"/>
  <path d="M3 14q13 4 26-1q0 9-6 9H8q-4 0-5-8z" fill="#d9543c"/>
  <circle cx="10" cy="25.5" r="3.5" fill="#f2bd55"/>
  <circle cx="22" cy="25.5" r="3.5" fill="#f2bd55"/>
</svg>
