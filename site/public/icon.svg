<svg xmlns="http://www.w3.org/2000/svg" viewBox="0 0 32 32" fill="none">
  <circle cx="16" cy="16" r="10" stroke="#d58a32" stroke-width="11"/>
  <circle cx="16" cy="16" r="9.5" stroke="#ff9dbf" stroke-width="7"/>
</svg>
