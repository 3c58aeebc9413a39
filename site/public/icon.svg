<svg xmlns="http://www.w3.org/2000/svg" viewBox="0 0 32 32">
  <rect width="32" height="32" rx="7" fill="#1b2c63"/>
  <path d="M12.5 22 16 31l3.5-9z" fill="#bfe6ff"/>
  <circle cx="16" cy="14" r="10.5" fill="#bfe6ff"/>
  <circle cx="16" cy="14" r="7" fill="#e81c34"/>
  <circle cx="13.5" cy="11.5" r="1.6" fill="#fff"/>
</svg>
