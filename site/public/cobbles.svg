<svg xmlns="http://www.w3.org/2000/svg" width="68" height="32">
  <g fill="#fff" fill-opacity="0.07">
    <rect x="1" y="1" width="30" height="13" rx="6"/>
    <rect x="34" y="1" width="32" height="13" rx="6" fill-opacity="0.04"/>
    <rect x="-16" y="17" width="31" height="13" rx="6"/>
    <rect x="18" y="17" width="31" height="13" rx="6" fill-opacity="0.1"/>
    <rect x="52" y="17" width="31" height="13" rx="6"/>
  </g>
</svg>
