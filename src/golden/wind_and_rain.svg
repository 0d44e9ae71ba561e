<svg xmlns="http://www.w3.org/2000/svg" width="723" height="348" viewBox="0 0 723 348"
 font-family="Helvetica, Arial, sans-serif" fill="#222">
<title>Wind &amp; rain</title>
<defs><pattern id="unknown" width="4" height="4" patternUnits="userSpaceOnUse" patternTransform="rotate(45)">
<rect width="4" height="4" fill="#e2e2e2"/><rect width="1.2" height="4" fill="#969696"/></pattern></defs>
<rect width="723" height="348" fill="#fff"/>
<g transform="translate(24 24)">
<text y="16" font-size="20" font-weight="bold">Wind &amp; rain</text>
<text y="37" font-size="12" fill="#555">3 columns, 5 rows, 1 group. Pearson correlation (r), clustered by |r|. Kept 2 of 3 columns, at |r| ≥ 0.9.</text>
<g id="key" font-size="10" fill="#555" transform="translate(0 52)">
<linearGradient id="scale"><stop offset='0%' stop-color='#053061'/><stop offset='10%' stop-color='#2166ac'/><stop offset='20%' stop-color='#4393c3'/><stop offset='30%' stop-color='#92c5de'/><stop offset='40%' stop-color='#d1e5f0'/><stop offset='50%' stop-color='#f7f7f7'/><stop offset='60%' stop-color='#fddbc7'/><stop offset='70%' stop-color='#f4a582'/><stop offset='80%' stop-color='#d6604d'/><stop offset='90%' stop-color='#b2182b'/><stop offset='100%' stop-color='#67001f'/></linearGradient>
<rect width="200" height="12" fill="url(#scale)"/>
<text y="25">−1 opposite</text>
<text x="100" y="25" text-anchor="middle">0</text>
<text x="200" y="25" text-anchor="end">together 1</text>
<rect x="224" width="12" height="12" fill="url(#unknown)"/>
<text x="242" y="10">unknown: under 5 shared rows, or no variation</text>
</g>
<g id="thinning-key" font-size="10" fill="#555" transform="translate(0 88)">
<text y="10" font-weight="bold">bold name: a kept column</text>
<g fill="none" pointer-events="none">
<g id="sample-edges" stroke="#111" stroke-width="4">
<rect x='224' width='12' height='12'/></g>
<g id="sample" stroke="#ffe000" stroke-width="2.4">
<rect x='224' width='12' height='12'/></g>
</g>

<text x="242" y="10">where a dropped column's row meets its stand-in</text>
</g>
</g>
<g transform="translate(226 160)">
<g id="axis" font-size="10" text-anchor="middle" fill="#555">
<line x1="-6" x2="-6" y1="0" y2="128" stroke="#eee"/>
<line x1="-6" x2="-6" y1="128" y2="132" stroke="#999"/>
<text x="-6" y="144">1</text>
<line x1="-51" x2="-51" y1="0" y2="128" stroke="#eee"/>
<line x1="-51" x2="-51" y1="128" y2="132" stroke="#999"/>
<text x="-51" y="144">0.75</text>
<line x1="-96" x2="-96" y1="0" y2="128" stroke="#eee"/>
<line x1="-96" x2="-96" y1="128" y2="132" stroke="#999"/>
<text x="-96" y="144">0.5</text>
<line x1="-141" x2="-141" y1="0" y2="128" stroke="#eee"/>
<line x1="-141" x2="-141" y1="128" y2="132" stroke="#999"/>
<text x="-141" y="144">0.25</text>
<line x1="-186" x2="-186" y1="0" y2="128" stroke="#eee"/>
<line x1="-186" x2="-186" y1="128" y2="132" stroke="#999"/>
<text x="-186" y="144">0</text>
<line x1="-186" x2="-6" y1="128" y2="128" stroke="#999"/>
<text x="-96" y="160" font-size="11">mean |r| between branches</text>
</g>
<g id="cut" font-size="10" text-anchor="middle" fill="#555">
<line x1="-105" x2="-105" y1="-4" y2="128" stroke="#555" stroke-dasharray="5 4"/>
<text x="-105" y="-8">cut at 0.45</text>
</g>

<g id="tree" fill="none" stroke-width="1.4">
<path d='M -6 20 H -24 V 60 H -6' stroke='#1b7f5c'/>
<path d='M -24 40 H -202 V 100 H -6' stroke='#999' stroke-dasharray='1 3'/>
</g>
<g id='cells' font-size='10' text-anchor='middle' shape-rendering='crispEdges'>
<rect x='0' y='0' width='40' height='40' fill='#67001f'><title>x × x: 1.00 from 5 shared rows</title></rect>
<text x='20' y='20' dy='.35em' fill='#ffffff' pointer-events='none'>1.00</text>
<rect x='40' y='0' width='40' height='40' fill='#134b87'><title>x × y: −0.90 from 5 shared rows</title></rect>
<text x='60' y='20' dy='.35em' fill='#ffffff' pointer-events='none'>−0.90</text>
<rect x='80' y='0' width='40' height='40' fill='url(#unknown)'><title>x × id: unknown, with only 0 shared rows</title></rect>
<rect x='0' y='40' width='40' height='40' fill='#134b87'><title>y × x: −0.90 from 5 shared rows</title></rect>
<text x='20' y='60' dy='.35em' fill='#ffffff' pointer-events='none'>−0.90</text>
<rect x='40' y='40' width='40' height='40' fill='#67001f'><title>y × y: 1.00 from 5 shared rows</title></rect>
<text x='60' y='60' dy='.35em' fill='#ffffff' pointer-events='none'>1.00</text>
<rect x='80' y='40' width='40' height='40' fill='url(#unknown)'><title>y × id: unknown, with only 0 shared rows</title></rect>
<rect x='0' y='80' width='40' height='40' fill='url(#unknown)'><title>id × x: unknown, with only 0 shared rows</title></rect>
<rect x='40' y='80' width='40' height='40' fill='url(#unknown)'><title>id × y: unknown, with only 0 shared rows</title></rect>
<rect x='80' y='80' width='40' height='40' fill='url(#unknown)'><title>id × id: unknown, with only 0 shared rows</title></rect>
</g>
<g id="halos" fill="none" stroke="#fff" stroke-width="4">
<rect x='0' y='0' width='80' height='80'/>
</g>
<g id="blocks" fill="none" stroke="#111" stroke-width="2">
<rect x='0' y='0' width='80' height='80'/>
</g>
<g fill="none" pointer-events="none">
<g id="stand-ins-edges" stroke="#111" stroke-width="4">
<rect x='0' y='40' width='40' height='40'/>
</g>
<g id="stand-ins" stroke="#ffe000" stroke-width="2.4">
<rect x='0' y='40' width='40' height='40'/>
</g>
</g>
<g font-size="10" font-weight="bold" text-anchor="middle" fill="#fff">
<rect x="125" y="1" width="17" height="78" rx="3" fill="#1b7f5c"/>
<rect x="1" y="125" width="78" height="17" rx="3" fill="#1b7f5c"/>
<text x="133.5" y="40" dy=".35em">1</text>
<text x="40" y="133.5" dy=".35em">1</text>
</g>
<g id="row-names" font-size="13">
<text x='147' y='20' dy='.35em' fill='#1b7f5c' font-weight='bold'>x</text>
<text x='147' y='60' dy='.35em' fill='#1b7f5c'>y</text>
<text x='147' y='100' dy='.35em' fill='#555555' font-weight='bold'>id</text>
</g>
<g id="column-names" font-size="13" text-anchor="end" transform="rotate(-90)">
<text x='-147' y='20' dy='.35em' fill='#1b7f5c' font-weight='bold'>x</text>
<text x='-147' y='60' dy='.35em' fill='#1b7f5c'>y</text>
<text x='-147' y='100' dy='.35em' fill='#555555' font-weight='bold'>id</text>
</g>
</g>
</svg>
