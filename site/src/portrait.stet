// A drawing of a dog, with as much coat as a length leaves.
import ../../share/grooming { Length }

pub view Portrait(length: Length) {
  live fluff = F64(length.millimeters) * 0.42

  <svg class="portrait" viewBox="-64 -50 128 100" aria-hidden="true">
    <Curls x={-33.0} y={6.0} width={9.0} height={22.0} fluff={@fluff} fill="#b9793f"/>
    <Curls x={33.0} y={6.0} width={9.0} height={22.0} fluff={@fluff} fill="#b9793f"/>
    <Curls x={0.0} y={0.0} width={26.0} height={28.0} fluff={@fluff} fill="#e3ad6f"/>
    <Curls x={0.0} y={15.0} width={13.0} height={10.0} fluff={@fluff / 2.0} fill="#f8e3c5"/>
    <path d="M-4 20v4a4 4 0 0 0 8 0v-4l-4-2z" fill="#e9798a"/>
    <path
      d="M-8 18q4 5 8-1q4 6 8 1M0 12v5"
      fill="none"
      stroke="#3b2a20"
      stroke-width="1.6"
      stroke-linecap="round"
    />
    <g fill="#3b2a20">
      <circle cx="-11" cy="-4" r="3.2"/>
      <circle cx="11" cy="-4" r="3.2"/>
      <ellipse cx="0" cy="9" rx="5.5" ry="4"/>
    </g>
  </svg>
}

const curl_count = 16
const full_turn = 6.2832

// An oval with a ring of curls, both of which grow with `fluff`.
view Curls(x: F64, y: F64, width: F64, height: F64, fluff: F64, ...g) {
  <g ...>
    <ellipse cx="{x}" cy="{y}" rx="{width + fluff * 0.7 + 1.5}" ry="{height + fluff * 0.7 + 1.5}"/>
    for curl in 0..curl_count {
      angle = full_turn * F64(curl) / F64(curl_count)
      <circle
        cx="{x + (width + fluff * 0.7) * angle.cos()}"
        cy="{y + (height + fluff * 0.7) * angle.sin()}"
        r="{fluff}"
      />
    }
  </g>
}
