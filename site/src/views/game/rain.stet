// Rain and gloom over the whole beach, which thicken as `storm` goes from 0 to 1.
import ../../geometry { scatter }

pub view Rain(storm: F64) {
  <div class="weather" style.opacity="{storm * storm}">
    <svg aria-hidden="true">
      <pattern id="drops" width="240" height="240" patternUnits="userSpaceOnUse">
        for i in 0..16 {
          <path d="M {scatter(i, 11) * 228.0} {scatter(i, 12) * 216.0} l 11 22"/>
        }
      </pattern>
      <rect width="100%" height="100%" fill="url(#drops)"/>
    </svg>
  </div>
}
