// What the page shows under "What goes with the worst sleep" and "Wind by wind".
import test_tabs { css, open_blank_tab, open_tab, role }
import server/scenarios { anonymous }
import ../share/scale
import ./findings { Whose }
import ./main { play }
import ./helpers/accounts { resident, sign_in_by_form }
import ./helpers/days { sunday_plus }
import ./helpers/stories { after_eleven_nights, after_one_late_log }
import ./helpers/street { Street, let_nights_close, log_night }

with scenarios

test "a finding shows its averages, its nights and a dot for each" with test_tabs {
  play(() => {
    tab = after_eleven_nights().homes[0].open_tab("/findings")
    expect tab.texts(css(".worst h3")) == ["Crushing in a westerly", "Train loading in a westerly"]
    expect tab.texts(css(".worst .verdict"))
      == ["Sleep was 2.3 points worse when it ran.", "Sleep was 0.6 points worse when it ran."]
    expect tab.texts(css(".worst .badge")) == ["Could be chance", "Could be chance"]
    expect tab.texts(css(".worst .side small")) == ["3 nights", "4 nights", "3 nights", "4 nights"]
    expect tab.texts(css(".worst .score")) == ["4.1", "1.8", "3.1", "2.5"]
    expect tab.texts(css(".stats dd")) == ["8", "2", "1", "0"]
    expect tab.count(css(".late-count")) == 0

    // The scale runs from 10% to 90% of the way across.
    expect tab.count(css(".worst article:first-child circle")) == 7
    expect tab.attribute(
      css(".worst article:first-child circle[data-tip='Monday night, 1 March: 4.7']"),
      "cx",
    ) == "84%"
    expect tab.attribute(css(".worst article:first-child svg:first-of-type .mean"), "x1") == "72%"

    tab.click("Just us")
    expect tab.texts(css(".worst h3")) == ["Crushing in a westerly"]
    expect tab.texts(css(".worst .score")) == ["4.5", "1.3"]
    expect tab.texts(css(".stats dd")) == ["9", "1", "1", "0"]
  })
}

test "on a phone, a finding's nights can be listed and opened with no pointer" with test_tabs {
  play(() => {
    (_, tab) = (after_one_late_log(), open_blank_tab())
    tab.add_touch_screen()
    tab.resize(360, 740)
    tab.visit("/findings")
    sign_in_by_form(tab, "ann", "a-password")
    by_touch = each(true, false)
    opener = css(".worst summary", text: "List the 6 nights")
    if by_touch { tab.tap(opener) } else { tab.press_in(opener, "enter") }
    expect tab.texts(css(".worst li")).map(row => row.words().list().join(" ")) == [
      "With Sunday night, 28 February 2027 Logged late 4.0",
      "With Monday night, 1 March 2027 4.0",
      "With Tuesday night, 2 March 2027 4.0",
      "Without Wednesday night, 3 March 2027 2.0",
      "Without Thursday night, 4 March 2027 2.0",
      "Without Friday night, 5 March 2027 2.0",
    ]
    expect not tab.overflows_horizontally(css("html"))

    link = "Sunday night, 28 February 2027"
    if by_touch { tab.tap(link) } else { tab.press_in(link, "enter") }
    expect tab.address() == "/nights/2027-02-28"
  })
}

test "every comparison lists just the nights that it was sent, in every wind" with test_tabs {
  play(() => {
    street = after_eleven_nights()
    (ann, lee) = (street.homes[0], street.lee)
    log_night(lee, sunday_plus(3), :west, ["Train loading"], reason: "Missed one")
    (whose, name) = each((Whose.neighbourhood, "neighbourhood"), (Whose.household, "household"))
    tab = ann.open_tab("/findings?whose={name}")
    for shown in ann.send(Server.findings.report_for(whose, :all_time)).winds {
      tab.click(role(:tab, shown.wind.short))
      for i, found in shown.comparisons {
        card = ".by-wind article:nth-child({i + 1})"
        tab.press_in(css("{card} summary"), "enter")
        dots = found.running.nights + found.idle.nights
        expect tab.texts(css("{card} li b"))
          == found.running.nights.map(_ => Text("With"))
            + found.idle.nights.map(_ => Text("Without"))
        expect tab.texts(css("{card} li .score")) == dots.map(dot => scale.in_points(dot.score))
        for j, dot in dots {
          row = "{card} li:nth-child({j + 1})"
          expect tab.attribute(css("{row} a"), "href") == "/nights/{dot.date}"
          expect tab.has_text(css(row), "Logged late") == dot.is_logged_late
        }
      }
    }
  })
}

test "better sleep is said to be better, and isn't listed among the worst" with test_tabs {
  play(() => {
    street = Street()
    street.live_through(:calm, ["Crushing"], [1], times: 3)
    street.live_through(:calm, [], [3], times: 3)
    let_nights_close()
    tab = street.homes[0].open_tab("/findings?whose=household")
    expect tab.has_text(css(".worst"), "Nothing stands out so far")
    expect tab.texts(css(".by-wind .verdict"))[0] == "Sleep was 2.0 points better when it ran."
  })
}

test "each wind has its own petal, comparisons and mixes" with test_tabs {
  play(() => {
    tab = after_eleven_nights().lee.open_tab("/findings")
    expect not tab.is_visible("Just us")
    expect tab.texts(css(".wind-summary > *")) == ["Westerly nights", "7 nights, averaging 2.8"]
    expect tab.texts(css(".by-wind td")).chunks(3).map(cells => cells.join(" | ")) == [
      "Crushing + Train loading | only 1 | 4.7",
      "Crushing | only 2 | 3.9",
      "Train loading | only 2 | 2.4",
      "Nothing on the list | only 2 | 1.2",
    ]

    // The commonest wind's petal reaches the outer ring, and it points to where the wind is from.
    expect tab.attribute(css(".petal.tone-3 > g"), "transform") == "rotate(270)"
    expect tab.attribute(css(".petal.tone-3 .fill"), "d")?.contains("A100") == true
    expect tab.attribute(css(".petal.tone-1 .fill"), "d")?.contains("A34.8") == true

    tab.click(role(:tab, "E"))
    expect tab.texts(css(".wind-summary > *")) == ["Easterly nights", "1 night, averaging 1.0"]
    expect tab.texts(css(".by-wind .side small")) == ["1 night", "0 nights", "0 nights", "1 night"]
    expect tab.texts(css(".by-wind .verdict")).all(it => it.starts_with("Too few nights"))
    tab.click(css(".petal .calm"))
    expect tab.texts(css(".wind-summary > *")) == ["Calm nights", "No nights yet"]
  })
}

test "a finding names every activity that comes and goes with its own" with test_tabs {
  play(() => {
    street = Street(more_activities: ["Haul trucks"])
    street.live_through(:calm, ["Crushing", "Haul trucks", "Train loading"], [4, 4, 4], times: 4)
    street.live_through(:calm, [], [1, 1, 1], times: 3)
    let_nights_close()
    worst = street.homes[0].send(Server.findings.report_for(:neighbourhood, :all_time)).worst()
    expect worst.map(found => "{found.activity}: {found.lookalikes.join(", ")}") == [
      "Crushing: Haul trucks, Train loading",
      "Haul trucks: Crushing, Train loading",
      "Train loading: Crushing, Haul trucks",
    ]
    expect street.homes[0].open_tab("/findings")
      .texts(css(".worst .lookalikes"))[0]
      .contains("same nights as Haul trucks and Train loading,")
  })
}

test "an activity with a plus in its name isn't taken for two that ran together" with test_tabs {
  play(() => {
    street = Street(more_activities: ["Crushing + Train loading"])
    street.live_through(:west, ["Crushing", "Train loading"], [4, 4, 4])
    street.live_through(:west, ["Crushing + Train loading"], [1, 1, 1])
    let_nights_close()

    tab = street.homes[0].open_tab("/findings")
    expect tab.texts(css(".by-wind td")).chunks(3).map(cells => cells.join(" | "))
      == ["Crushing + Train loading | only 1 | 4.0", "\"Crushing + Train loading\" | only 1 | 1.0"]
  })
}

test "with no nights, the findings say what they're waiting for" with test_tabs {
  play(() => {
    tab = resident("ann").open_tab("/findings")
    expect tab.has_text(css(".worst"), "Nothing stands out so far")
    expect tab.texts(css(".stats dd")) == ["0", "0", "0", "0"]
  })
}

test "a visitor can see the example, but not the real findings" with test_tabs {
  play(() => {
    tab = open_tab("/findings")
    tab.click("See an example of the findings")
    expect tab.texts(css(".worst h3"))[0] == "Crushing in a north-westerly"
    expect tab.texts(css(".worst .badge")) == List.filled(4, "Clear pattern")
    expect tab.texts(css(".worst .lookalikes"))[0].contains("same nights as Haul trucks")
    tab.click(css(".worst article:first-child summary"))
    expect tab.count(css(".worst li")) > 0 and tab.count(css(".worst li a")) == 0
    tab.click("To the real ones")
    expect tab.is_visible("Forgot your password?")
    expect anonymous().send(Server.findings.report_for(:neighbourhood, :all_time)) fails e
      and e.kind is :signed_out
  })
}
