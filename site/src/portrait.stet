// The inspector himself. portrait.css moves his features to suit his mood.
import ./remarks { Mood }

pub view Portrait(mood: Mood) {
  <svg
    class="portrait {mood.name}"
    viewBox="0 0 140 170"
    role="img"
    aria-label="The inspector, looking {mood.name}"
  >
    <Coat/>
    <g class="head">
      <circle class="flush" cx="35" cy="90" r="8"/>
      <circle class="flush" cx="105" cy="90" r="8"/>
      <ellipse class="skin" cx="70" cy="88" rx="35" ry="42"/>
      <Eye x={56}/>
      <Eye x={84}/>
      <path class="brow first" d="M45 70 Q55 65 65 70"/>
      <path class="brow second" d="M75 70 Q85 65 95 70"/>
      <ellipse class="mouth" cx="70" cy="115" rx="7" ry="8"/>
      <path class="mustache first" d="M70 101 C58 94 52 112 36 100 C38 118 64 116 70 108Z"/>
      <path class="mustache second" d="M70 101 C82 94 88 112 104 100 C102 118 76 116 70 108Z"/>
      <ellipse class="flush" cx="70" cy="95" rx="8" ry="9"/>
      <path class="sweat" d="M110 60 q10 15 0 16 q-10 -1 0 -16"/>
      <Hat/>
    </g>
    <g class="magnifier">
      <path d="M99 99 L122 132"/>
      <circle cx="87" cy="83" r="19"/>
      <ellipse class="skin" cx="119" cy="128" rx="10" ry="9"/>
    </g>
  </svg>
}

view Coat() {
  <path fill="#3f5449" d="M8 170 Q10 136 50 126 H90 Q130 136 132 170Z"/>
  <path fill="#fbf3df" d="M51 122 H89 L70 168Z"/>
  <path fill="#ad3a26" d="M64 131 H76 L73 139 L77 153 L70 168 L63 153 L67 139Z"/>
  <path
    fill="#2f4138"
    d="M50 124 L70 170 L40 146 L46 141 L38 135Z M90 124 L70 170 L100 146 L94 141 L102 135Z"
  />
  <path fill="#e3b84f" d="M110 150 l7 7 l-7 7 l-7 -7Z"/>
}

view Eye(x: Int) {
  <g class="eye">
    <circle cx={x} cy="81" r="7" fill="#fff"/>
    <circle class="pupil" cx={x} cy="81" r="3.2"/>
  </g>
}

view Hat() {
  <g class="hat">
    <path fill="#453c39" d="M37 56 C34 8 106 8 103 56Z"/>
    <path fill="#ad3a26" d="M37.5 46 H102.5 L103 56 H37Z"/>
    <path fill="#352d2b" d="M22 52 Q70 57 118 52 Q118 62 100 61 H40 Q22 62 22 52Z"/>
  </g>
}
