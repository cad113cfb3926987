// A line for each area, since the neighbourhood's findings can hide the homes on one side.
import ../../share/scale { in_points }
import ../../src/areas { Area }
import ../../src/findings { Period }
import ./not_fetched { NotFetched }

pub view AreaLines(listed: List<Area>, period: Period) {
  // This isn't awaited, so that the neighbourhood's findings don't wait for every area's.
  live lines = Server.findings.area_lines(period)

  <section class="area-lines">
    <h2>"Area by area"</h2>
    <ul class="list">
      for area in listed {
        <li>
          <div>
            <a class="area-name" href="/findings?area={area.id}&period={period.name}">
              {area.name}
            </a>
            <p>
              match @lines?.first_where(line => line.area == area.id) {
                none => <span class="muted"><NotFetched failure={@lines.failure}/></span>
                some(line) => if line.headline is some(found) {
                  <span class="badge primary">"Clear pattern"</span>
                  " {found.activity} {found.wind.phrase}: "
                  <b class="danger">"{in_points(found.gap)} points worse"</b>
                  ", from {found.nights_with} nights with it and {found.nights_without} without."
                } else {
                  <span class="muted">"No clear pattern of worse sleep yet."</span>
                }
              }
            </p>
          </div>
        </li>
      }
    </ul>
  </section>
}
