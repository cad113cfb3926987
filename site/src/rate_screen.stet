// A resident's first screen, which asks about last night and the others that are still open.
import ../../share/dates
import ../../share/scale { Rating }
import ../../src/ratings { OwnNight }
import ./layout { Shell }

view RateScreen() at "/" in Shell {
  live nights = await Server.ratings.open_nights()

  <main class="flow">
    <h1>"How was last night?"</h1>
    for night in @nights { <RatingPicker night={night}/> }
  </main>
}

view RatingPicker(night: OwnNight) {
  <div role="group" aria-label={dates.night_name(night.date)}>
    for rating in Rating.all {
      <button
        aria-label="{dates.weekday(night.date)}: {rating.label}"
        aria-pressed={night.rating == rating}
        on.click={await Server.ratings.rate(night.date, rating)}
      >
        {rating.label}
      </button>
    }
  </div>
}
