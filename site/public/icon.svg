<svg xmlns="http://www.w3.org/2000/svg" viewBox="0 0 32 32">
  <path d="M16 1 29 8.5v15L16 31 3 23.5v-15z" fill="#49c9e9"/>
  <path d="M16 1 29 8.5 16 16 3 8.5z" fill="#92dff2"/>
  <path d="M29 8.5v15L16 31V16z" fill="#3593ab"/>
</svg>
