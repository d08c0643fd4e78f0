<linearGradient id="soft"><stop offset="0.2" stop-color="#bfb6a8"/><stop offset="1" stop-color="#bfb6a8" stop-opacity="0"/></linearGradient>
<rect width="34" height="16" fill="#d5cdc0"/><rect x="31" width="3" height="16" fill="#4a433b"/>
<text class="remark" x="44" y="13">sharp: its order with every edge is settled</text>
<rect x="325" width="38" height="16" fill="url(#soft)"/>
<text class="remark" x="369" y="13">soft: one of several places that it could be</text>
<line class="tie" x1="660" y1="-2" x2="660" y2="19"/>
<text class="remark" x="672" y="13">certainly at the same moment</text>
