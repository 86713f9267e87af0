<svg xmlns="http://www.w3.org/2000/svg" viewBox="0 0 32 32">
  <path d="M1 31V10a9 9 0 0 1 9-9h12a9 9 0 0 1 9 9v12a9 9 0 0 1-9 9z" fill="#ffcf6b"/>
  <path d="m9 17 5 5 9-11" fill="none" stroke="#201b4a" stroke-width="4" stroke-linecap="round" stroke-linejoin="round"/>
</svg>
