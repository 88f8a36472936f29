<svg xmlns="http://www.w3.org/2000/svg" viewBox="0 0 32 32">
  <rect width="32" height="32" rx="5" fill="#22332f"/>
  <path d="M4 8l4-4 4 4 4-4 4 4 4-4 4 4v16l-4 4-4-4-4 4-4-4-4 4-4-4z" fill="#f8f1de"/>
  <path d="M12 7v18M20 7v18" stroke="#2f4a86" stroke-width="3"/>
</svg>
