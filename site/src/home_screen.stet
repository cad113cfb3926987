// The first screen asks each person for their part of last night.
import ../../src/account
import ../../src/areas
import ../../src/ratings
import ./desk { LiaisonDesk }
import ./layout { Shell }
import ./morning { Morning }

view Home() at "/" in Shell {
  live me = await Server.account.me()
  live nights = await Server.ratings.open_nights()
  live latest_begun = await Server.ratings.latest_begun()
  live all_areas = await Server.areas.list()

  <main class="flow">
    if @me.duties.has(:rate) {
      <Morning
        nights={@nights}
        latest_begun={@latest_begun}
        area={@me.area}
        has_areas={not @all_areas.is_empty()}
      />
    } else {
      <LiaisonDesk/>
    }
  </main>
}
