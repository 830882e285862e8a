<svg xmlns="http://www.w3.org/2000/svg" viewBox="-1.6 -1.9 3.2 3.2">
  <path d="M0 1L-1.539 -1.118L0 -1.618L1.539 -1.118Z" fill="#f5c25e"/>
  <path d="M0 1L-0.951 -0.309L0 0L0.951 -0.309Z" fill="#206089"/>
</svg>
