// A drawing of a rabbit. It knows no genes, so the ears are whatever length it's told.
import ./book { Coat }

// Differences are exaggerated, as in any show catalog, so that a few millimeters can be seen.
pub fn ear_height(mm: Int) -> Int { ((mm - 95) * 2 / 3).clamp(12, 90) }

// An ear that points up from the origin.
fn ear_outline(height: Int, width: Int) -> Text {
  (belly, tip) = (-height / 2, -height)
  "M -3 0 C {-width} {belly} {-width * 2 / 3} {tip} 0 {tip} C {width * 2 / 3} {tip} {width} {belly} 3 0 Z"
}

// `hoped_mm` adds a dotted outline of how long the ears might yet turn out to be.
pub view Portrait(coat: Coat, ear_mm: Int, hoped_mm: Int? = none) {
  <svg class="portrait" data-coat={coat.name} viewBox="0 0 100 126" aria-hidden="true">
    <ellipse class="shadow" cx="50" cy="123" rx="32" ry="4"/>
    <circle class="pale" cx="77" cy="113" r="7"/>
    <path class="fur" d="M 25 119 C 19 102 33 85 50 85 C 67 85 81 102 75 119 Q 50 126 25 119 Z"/>
    <ellipse class="bib" cx="50" cy="107" rx="11" ry="13"/>
    <ellipse class="pale" cx="39" cy="121" rx="8" ry="4"/>
    <ellipse class="pale" cx="61" cy="121" rx="8" ry="4"/>
    for side in [-1, 1] {
      <g transform="translate({50 + 8 * side} 72) rotate({11 * side})">
        if hoped_mm is some(mm) { <path class="hope" d={ear_outline(ear_height(mm), 14)}/> }
        <g class="ear">
          <path class="fur" d={ear_outline(ear_height(ear_mm), 12)}/>
          <path class="pink" d={ear_outline(ear_height(ear_mm) - 6, 5)}/>
        </g>
      </g>
    }
    <Face/>
  </svg>
}

view Face() {
  <path
    class="fur"
    d="M 50 66 C 63 66 71 78 71 87 C 71 97 60 100 50 100 C 40 100 29 97 29 87 C 29 78 37 66 50 66 Z"
  />
  <ellipse class="bib" cx="50" cy="92" rx="9" ry="6.5"/>
  for x in [41, 59] {
    <circle class="eye" cx={x} cy="83" r="2.7"/>
    <circle fill="white" cx={x + 1} cy="82" r="0.9"/>
  }
  <path class="pink" d="M 46.5 87 h 7 l -3.5 4 Z"/>
  <path
    class="whiskers"
    d="M 50 91 q -1 4 -5 3 M 50 91 q 1 4 5 3 M 38 90 l -15 -2 M 38 93 l -14 3 M 62 90 l 15 -2 M 62 93 l 14 3"
  />
}
