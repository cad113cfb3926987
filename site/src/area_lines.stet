// A line for each area, since the neighbourhood's findings can hide the homes on one side.
import ../../src/areas { Area }
import ../../src/findings { Period }
import ./gap { points_worse }
import ./not_fetched { NotFetched }

pub view AreaLines(all_areas: List<Area>, period: Period) {
  // This isn't awaited, so that the neighbourhood's findings don't wait for every area's.
  live lines = Server.findings.area_lines(period)

  <section class="area-lines">
    <h2>"Area by area"</h2>
    <ul class="list">
      for area in all_areas {
        <li>
          <div>
            <a class="area-name" href="/findings?area={area.id}&period={period.name}">
              {area.name}
            </a>
            <p>
              match @lines?.first_where(line => line.area == area.id) {
                none => <span class="muted"><NotFetched failure={@lines.failure}/></span>
                some(line) => if line.headline is some(found) {
                  <span class="badge primary">"Clear pattern"</span>
                  " {found.activity} {found.wind.phrase}: "
                  <b class="danger">{points_worse(found.gap)}</b>
                  ", from {found.nights_with} nights with it and {found.nights_without} without."
                } else {
                  <span class="muted">"No clear pattern of worse sleep yet."</span>
                }
              }
            </p>
          </div>
        </li>
      }
    </ul>
  </section>
}
