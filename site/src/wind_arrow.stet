import ../../share/conditions { Wind }

// An arrow that points the way that the wind blew, or a ring for a calm night.
pub view WindArrow(wind: Wind) {
  <svg class="wind-arrow" viewBox="-10 -10 20 20" aria-hidden="true">
    if wind.bearing is some(bearing) {
      <path d="M0 -7V7M-4 3L0 7L4 3" transform="rotate({bearing})"/>
    } else {
      <circle r="4.5"/>
    }
  </svg>
}
