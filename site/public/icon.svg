<svg xmlns="http://www.w3.org/2000/svg" viewBox="0 0 32 32">
  <circle cx="16" cy="16" r="16" fill="#173b3b"/>
  <path d="M17 16q5-6 13-7l-6 7 6 7q-8-1-13-7" fill="#f7f1e6"/>
  <path d="M3 16c1-6 10-5 16 0-6 5-15 6-16 0" fill="#e43814"/>
</svg>
