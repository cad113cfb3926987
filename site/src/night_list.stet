// The nights behind a comparison, in words, for anyone who can't point at a dot.
import ../../share/comparison { Comparison, Dot }
import ../../share/dates
import ./score_chip { ScoreChip }

pub view NightList(found: Comparison, has_links: Bool) {
  // A screen can have a hundred of these, so the rows aren't drawn until they're asked for.
  var was_opened = false
  live count = found.running.nights.size + found.idle.nights.size

  <details on.toggle={@was_opened = true}>
    <summary>"List the {@count.with_noun("night", "nights")}"</summary>
    if @was_opened {
      <ul aria-label="Nights for {found.activity} {found.wind.phrase}">
        for dot in found.running.nights { <Row side="With" dot={dot} has_link={has_links}/> }
        for dot in found.idle.nights { <Row side="Without" dot={dot} has_link={has_links}/> }
      </ul>
    }
  </details>
}

view Row(side: Str, dot: Dot, has_link: Bool) {
  live name = "{dates.night_name(dot.date)} {dot.date.year}"

  <li>
    <b>{side}</b>
    <div>
      if has_link { <a href="/nights/{dot.date}">{@name}</a> } else { {@name} }
      if dot.is_logged_late { " " <span class="badge warning">"Logged late"</span> }
    </div>
    <ScoreChip score={dot.score}/>
  </li>
}
