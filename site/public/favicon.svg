<svg xmlns="http://www.w3.org/2000/svg" viewBox="0 0 32 32">
  <rect width="32" height="32" rx="8" fill="#0d6e52"/>
  <path d="M5 9h22v4.5a2.5 2.5 0 0 0 0 5V23H5v-4.5a2.5 2.5 0 0 0 0-5z" fill="#fff"/>
  <path d="M20 10v12" stroke="#0d6e52" stroke-width="1.5" stroke-dasharray="2.4"/>
</svg>
