// A small drawing of a bike. A suspect has a flat tire, and one that's being taken has a rider.
pub view Bicycle(is_flat: Bool, has_rider: Bool) {
  <svg class="bicycle" viewBox="0 0 64 58" aria-hidden="true">
    <circle cx="50" cy="45" r="11"/>
    if is_flat {
      <path d="M6 54A11 11 0 1 1 22 54Q26 56 22 56.5H6Q2 56 6 54"/>
      <path class="hiss" d="M5 32l-2-3M2 37l-2-1M10 31l-.5-3"/>
    } else {
      <circle cx="14" cy="45" r="11"/>
    }
    <g transform={if is_flat { "rotate(-3 50 45)" } else { "rotate(0)" }}>
      <path d="M14 45H29L45 30M14 45L24 32M29 45L22 26M18 26H26M50 45L43 22H38"/>
      <path class="basket" d="M47 23H57L55 30H49Z"/>
    </g>
    if has_rider {
      <g class="rider">
        <circle cx="32" cy="5" r="3"/>
        <path d="M39 21L29 12L22 23L33 31L30 43"/>
      </g>
    }
  </svg>
}
