// A comparison as two rows of dots, one for each night, from peaceful to sleepless.
import ../../share/comparison { Comparison, Dot, Side }
import ../../share/dates
import ../../share/scale { Score }
import ./score_chip { ScoreChip }

pub view DotPlot(found: Comparison) {
  <div class="plot">
    <SideRow label="With" side={found.running}/>
    <SideRow label="Without" side={found.idle}/>
    <div class="axis" aria-hidden="true"><small>"Peaceful"</small><small>"Sleepless"</small></div>
  </div>
}

view SideRow(label: Str, side: Side) {
  <p class="side">
    <b>{label}</b>" "<small>{side.nights.size.with_noun("night", "nights")}</small>
  </p>
  <svg height="48" width="100%" aria-hidden="true">
    for rating in scale.Rating.all {
      <line
        class="tick"
        x1="{across(rating.score())}%"
        x2="{across(rating.score())}%"
        y1="0"
        y2="48"
      />
    }
    if side.average is some(average) {
      <line class="mean" x1="{across(average)}%" x2="{across(average)}%" y1="1" y2="47"/>
    }
    for placed in spread(side.nights) key placed.dot.date {
      <circle
        class="tone-{scale.nearest(placed.dot.score).points}"
        cx="{placed.x}%"
        cy="{placed.y}"
        r="4.5"
        data-tip="{dates.night_name(placed.dot.date)}: {scale.in_points(placed.dot.score)}"
      />
    }
  </svg>
  <p class="side-average">
    if side.average is some(average) {
      <span class="sr-only">"Average "</span><ScoreChip score={average}/>
    } else {
      "–"
    }
  </p>
}

// How far across the plot a score is, in percent.
fn across(score: Score) -> Int { 10 + (score - 10) * 2 }

data Placed { dot: Dot, x: Int, y: Int }

// The offsets at which dots with much the same score are put, from the middle outwards.
const stack_offsets = [0, -9, 9, -18, 18]
const column_offsets = [0, 2, -2, 4, -4, 6, -6]

// Dots that would cover one another are stacked, and a full stack spills to either side.
fn spread(dots: [Dot]) -> List<Placed> {
  var counts = Map<Int, Int>(), placed = List<Placed>()
  for dot in dots {
    earlier = counts.get(dot.score / 2) else 0
    counts[dot.score / 2] = earlier + 1
    placed.push(Placed {
      dot,
      x: across(dot.score) + column_offsets[earlier / stack_offsets.size % column_offsets.size],
      y: 24 + stack_offsets[earlier % stack_offsets.size],
    })
  }

  placed
}
