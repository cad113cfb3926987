import ../../share/scale { Score }

// A score on the colour of the nearest rating.
pub view ScoreChip(score: Score) {
  <span class="score tone-{scale.nearest(score).points}">{scale.in_points(score)}</span>
}

pub view ScaleKey() {
  <div class="row scale-key">
    for rating in scale.Rating.all {
      <span>
        <span class="score tone-{rating.points}">"{rating.points}"</span>" {rating.label}"
      </span>
    }
  </div>
}
