<!-- Drawn by town -->
<svg xmlns="http://www.w3.org/2000/svg" viewBox="-152 -88 192 144" style="background: #dcebcf">
<g stroke="black" stroke-opacity="0.15" stroke-width="0.6" stroke-linejoin="round">
<polygon points="-56,-32 -42,-24 -56,-16 -70,-24" fill="#ff0000" fill-opacity="1"/>
<polygon points="-42,-24 -28,-16 -42,-8 -56,-16" fill="#ff0000" fill-opacity="1"/>
<polygon points="-56,0 -42,8 -42,-8 -56,-16" fill="#d80000" fill-opacity="1"/>
<polygon points="-70,-24 -56,-16 -70,-8 -84,-16" fill="#ff0000" fill-opacity="1"/>
<polygon points="-84,0 -70,8 -70,-8 -84,-16" fill="#d80000" fill-opacity="1"/>
<polygon points="-56,0 -70,8 -70,-8 -56,-16" fill="#ad0000" fill-opacity="1"/>
<polygon points="-42,-24 -56,-16 -56,-32 -42,-40" fill="#ad0000" fill-opacity="0.55"/>
<polygon points="-28,-16 -14,-8 -28,0 -42,-8" fill="#ff0000" fill-opacity="1"/>
<polygon points="-42,8 -28,16 -28,0 -42,-8" fill="#d80000" fill-opacity="1"/>
<polygon points="-70,-40 -56,-32 -70,-24 -84,-32" fill="#ff0000" fill-opacity="0.55"/>
<polygon points="-84,-16 -70,-8 -70,-24 -84,-32" fill="#d80000" fill-opacity="0.55"/>
<polygon points="-56,-16 -70,-8 -70,-24 -56,-32" fill="#ad0000" fill-opacity="0.55"/>
<polygon points="-56,-64 -42,-56 -56,-48 -70,-56" fill="#ff0000" fill-opacity="0.55"/>
<polygon points="-70,-40 -56,-32 -56,-48 -70,-56" fill="#d80000" fill-opacity="0.55"/>
<polygon points="-42,-40 -56,-32 -56,-48 -42,-56" fill="#ad0000" fill-opacity="0.55"/>
<polygon points="-14,-8 0,0 -14,8 -28,0" fill="#ff0000" fill-opacity="1"/>
<polygon points="-28,16 -14,24 -14,8 -28,0" fill="#d80000" fill-opacity="1"/>
<polygon points="0,0 14,8 0,16 -14,8" fill="#ff0000" fill-opacity="1"/>
<polygon points="-14,24 0,32 0,16 -14,8" fill="#d80000" fill-opacity="1"/>
<polygon points="14,24 0,32 0,16 14,8" fill="#ad0000" fill-opacity="1"/>
<polygon points="-126,24 -112,32 -112,16 -126,8" fill="#d80000" fill-opacity="1"/>
<polygon points="-98,24 -112,32 -112,16 -98,8" fill="#ad0000" fill-opacity="1"/>
<polygon points="-126,8 -112,16 -112,0 -126,-8" fill="#d80000" fill-opacity="1"/>
<polygon points="-98,8 -112,16 -112,0 -98,-8" fill="#ad0000" fill-opacity="1"/>
<polygon points="-112,-32 -98,-24 -112,-16 -126,-24" fill="#ff0000" fill-opacity="1"/>
<polygon points="-126,-8 -112,0 -112,-16 -126,-24" fill="#d80000" fill-opacity="1"/>
<polygon points="-98,-8 -112,0 -112,-16 -98,-24" fill="#ad0000" fill-opacity="1"/>
</g>
</svg>
