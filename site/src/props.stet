// Things that stand in the corners of the room, seen from above.

pub view Plant() {
  <svg class="prop plant" viewBox="-60 -60 120 120" aria-hidden="true">
    <circle r="27" fill="#3b2a20" stroke="#e9dcc3" stroke-width="7"/>
    for leaf in 0..13 {
      <g transform="rotate({leaf * 137}) scale({1.0 - F64(leaf) / 26.0})">
        <path
          d="M0 0 Q-21 -32 0 -58 Q21 -32 0 0 V-46"
          fill="hsl(135 38% {27 + leaf * 2}%)"
          stroke="#1d3d26"
        />
      </g>
    }
  </svg>
}

pub view Bucket() {
  <svg class="prop corner" viewBox="-60 -60 120 120" aria-hidden="true">
    <circle cx="10" cy="14" r="33" fill="#a9a398" stroke="#33383c" stroke-width="7"/>
    <path
      d="M-10 20 a19 19 0 1 1 24 13 a12 12 0 0 1 -10 -20"
      fill="none"
      stroke="#8d877c"
      stroke-width="3"
    />
    <path d="M16 16 L-22 4 L-2 -20Z" fill="#dfe4e8"/>
    <path d="M-12 -8 L-40 -32" stroke="#b9793f" stroke-width="10" stroke-linecap="round"/>
  </svg>
}

pub view Cat() {
  <svg class="prop corner cat" viewBox="-60 -60 120 120" aria-hidden="true">
    <circle r="55" fill="#e9dcc3" stroke="#b99b6b" stroke-width="7"/>
    <ellipse cx="6" cy="-6" rx="37" ry="31" fill="#38322f"/>
    <path
      d="M37 0 Q42 42 -8 37"
      fill="none"
      stroke="#38322f"
      stroke-width="12"
      stroke-linecap="round"
    />
    <g transform="translate(-18 10) rotate(-14)">
      <path d="M-21 -4 L-20 -29 L-6 -17 H6 L20 -29 L21 -4 C25 24 -25 24 -21 -4" fill="#554c47"/>
      <path d="M-14 -1 q5 5 10 0 M4 -1 q5 5 10 0" fill="none" stroke="#fbf3df" stroke-width="2"/>
      <path d="M-3 6 h6 l-3 4Z" fill="#e39f80"/>
    </g>
  </svg>
}
