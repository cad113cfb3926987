import ../../share/scale { Score }

// A score on the colour of the nearest rating.
pub view ScoreChip(score: Score) {
  <span class="score tone-{scale.nearest(score).points}">{scale.in_points(score)}</span>
}
