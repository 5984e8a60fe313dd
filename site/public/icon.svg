<svg xmlns="http://www.w3.org/2000/svg" viewBox="0 0 32 32">
  <path d="M0 0H32L16 16Z" fill="#1f4f8f"/>
  <path d="M32 0V32L16 16Z" fill="#ad3a26"/>
  <path d="M0 32H32L16 16Z" fill="#5f93c9"/>
  <path d="M0 0V32L16 16Z" fill="#f4d074"/>
  <circle cx="16" cy="16" r="6" fill="#fbf3df"/>
</svg>
