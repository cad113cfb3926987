// One activity in one wind: what was found, in words and as a picture.
import ../../share/comparison { Comparison }
import ./dot_plot { DotPlot }
import ./gap { points_better, points_worse }

// `children` go at the foot of the card.
pub view FindingCard(found: Comparison, children: view()) {
  <article class="card stack finding">
    <div class="heading">
      <h3>"{found.activity} {found.wind.phrase}"</h3>
      if found.verdict is :worse(_) | :better(_) {
        if found.is_clear {
          <span class="badge primary">"Clear pattern"</span>
        } else {
          <span class="badge">"Could be chance"</span>
        }
      }
    </div>
    <p class="verdict">
      match found.verdict {
        :worse(gap) => <span>
          "Sleep was " <b class="danger">{points_worse(gap)}</b> " when it ran."
        </span>
        :better(gap) => <span>
          "Sleep was " <b>{points_better(gap)}</b> " when it ran."
        </span>
        :about_the_same => "Sleep was about the same either way."
        :too_few_nights => "Too few nights to say. It takes {comparison.min_nights} with and {comparison.min_nights} without."
      }
    </p>
    <DotPlot found={found}/>
    late_count = found.late_count()
    if late_count > 0 {
      <p class="status warning late-count">
        "{late_count} of these nights {if late_count == 1 { "was" } else { "were" }} logged late."
      </p>
    }
    if found.unrecorded > 0 {
      <p class="status warning unrecorded">
        "{found.unrecorded.with_noun("night", "nights")} with this wind {if found.unrecorded == 1 { "doesn't" } else { "don't" }} record it."
      </p>
    }
    if found.verdict is :worse(_) | :better(_) and not found.lookalikes.is_empty() {
      <p class="alert warning lookalikes">
        "It mostly ran on the same nights as {found.lookalikes.join(" and ")}, so it's hard to tell which matters."
      </p>
    }
    children()
  </article>
}
