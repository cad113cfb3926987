// What a visitor sees, at any address that needs an account.
import icons { Icon }
import ./night_sky { NightSky }
import ./privacy_promise { PrivacyPromise }
import ./sign_in { SignInForm }

pub view Welcome() {
  <main class="welcome">
    <NightSky>
      <Icon name={icons.moon_star} class="moon"/>
      <h1>"How was last night?"</h1>
      <p class="lead">
        "One tap each morning shows which of the mine's activities cost you sleep, and in which wind."
      </p>
      <ol>
        <li>
          <b>"You rate every night,"</b> " including the good ones. " <PrivacyPromise/>
        </li>
        <li><b>"The liaison logs"</b> " the wind, and what ran at the mine."</li>
        <li><b>"Everyone sees"</b> " the same findings, and how many nights are behind each."</li>
      </ol>
      <p><a href="/example">"See an example of the findings"</a></p>
    </NightSky>
    <SignInForm/>
  </main>
}
