// Findings from made-up nights. Anyone can look, since nothing here comes from the server.
import icons { Icon }
import ../../share/example
import ../../share/report
import ./layout { Layout }
import ./report_view { ReportView }

view ExampleScreen() at "/example" in Layout {
  live made_up = report.of(example.nights())

  <title>"Example findings"</title>
  <main class="flow">
    <header>
      <h1>"Example findings"</h1>
      <a class="button" href="/findings"><Icon name={icons.arrow_left}/>"To the real ones"</a>
    </header>
    <p class="alert warning">
      "These nights are made up. They show what six months of ratings might look like, and say nothing about your mine."
    </p>
    <ReportView report={@made_up} source={:example}/>
  </main>
}
