// A petal for each direction. Its length is how often the wind blew from there, and its colour is
// how those nights were. The tabs beside it make the same choice by keyboard.
import ../../share/conditions { Wind }
import ../../share/report { WindReport }
import ../../share/scale

const hub_radius = 24.0
const outer_radius = 100.0

// In radians. A petal is a little under an eighth of a turn wide, which leaves a gap between them.
const half_angle = 0.35

pub view WindRose(winds: List<WindReport>, selected: Wind, on.select: Wind) {
  live most = winds.filter(it => it.wind != :calm).map(it => it.night_count).max() else 0

  <svg
    class="rose"
    viewBox="-128 -128 256 256"
    role="img"
    aria-label="How often each wind blew, and how those nights were"
  >
    for radius in [50, 75, 100] { <circle class="ring" r="{radius}"/> }
    for shown in winds key shown.wind {
      points = shown.average.map(average => scale.nearest(average).points) else 0
      <g
        class="petal tone-{points}"
        role="presentation"
        class.selected={shown.wind == selected}
        data-tip="{shown.wind.label}: {summary(shown)}"
        on.click={on.select(shown.wind)}
      >
        if shown.wind.bearing is some(bearing) {
          <g transform="rotate({bearing})">
            <path class="target" d={petal(126.0)}/>
            if shown.night_count > 0 {
              <path
                class="fill"
                d={petal(
                  hub_radius + (outer_radius - hub_radius) * F64(shown.night_count) / F64(@most)
                )}
              />
            }
            <text transform="translate(0 -114) rotate({-bearing})">{shown.wind.short}</text>
          </g>
        } else {
          <circle class="fill" r="{hub_radius - 3.0}"/>
          <text class="calm">{shown.wind.short}</text>
        }
      </g>
    }
  </svg>
}

pub fn summary(shown: WindReport) -> Text {
  average = shown.average else return "No nights yet"
  "{shown.night_count.with_noun("night", "nights")}, averaging {scale.in_points(average)}"
}

// A wedge that points north, from the hub out to `radius`.
fn petal(radius: F64) -> Text {
  (inner_x, inner_y) = (hub_radius * half_angle.sin(), -hub_radius * half_angle.cos())
  (x, y) = (radius * half_angle.sin(), -radius * half_angle.cos())
  outer_edge = "M{-x} {y}A{radius} {radius} 0 0 1 {x} {y}"
  "{outer_edge}L{inner_x} {inner_y}A{hub_radius} {hub_radius} 0 0 0 {-inner_x} {inner_y}Z"
}
