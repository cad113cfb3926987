// The nights behind a comparison, in words, for anyone who can't point at a dot.
import ../../share/comparison { Comparison, Dot }
import ../../share/dates
import ./score_chip { ScoreChip }

// A made-up night has no screen to link to.
pub view NightList(found: Comparison, is_made_up: Bool) {
  // A screen can have a hundred of these, so the rows aren't drawn until they're asked for.
  var was_opened = false
  live count = found.running.nights.size + found.idle.nights.size

  <details on.toggle={@was_opened = true}>
    <summary>"List the {@count.with_noun("night", "nights")}"</summary>
    if @was_opened {
      <ul aria-label="Nights for {found.activity} {found.wind.phrase}">
        for dot in found.running.nights { <Row side="With" dot={dot} is_made_up={is_made_up}/> }
        for dot in found.idle.nights { <Row side="Without" dot={dot} is_made_up={is_made_up}/> }
      </ul>
    }
  </details>
}

view Row(side: Str, dot: Dot, is_made_up: Bool) {
  live name = "{dates.night_name(dot.date)} {dot.date.year}"

  <li>
    <b>{side}</b>
    <div>
      if is_made_up { {@name} } else { <a href="/nights/{dot.date}">{@name}</a> }
      if dot.is_logged_late { " " <span class="badge warning">"Logged late"</span> }
    </div>
    <ScoreChip score={dot.score}/>
  </li>
}
