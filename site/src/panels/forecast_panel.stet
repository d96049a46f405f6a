// The list of where each guest would end up, while the doors are being installed.
import ../rules/fates
import ../rules/story
import ../state/game
import ../state/saved
import ../state/trying
import ./guest_line { GuestLine }

pub view ForecastPanel() {
  <section class="forecast">
    <label class="eyebrow">
      <input
        type="checkbox"
        role="switch"
        checked={saved.is_forecast_on}
        on.change={saved.switch_forecast(checked)}
      />
      "Forecast"
    </label>
    if game.forecast_guest is some(chosen) {
      <h3 aria-live="polite">{story.outlook(trying.night)}</h3>
      <ul aria-label="Guests">
        for who in 0..game.plan.lobby.rooms.size { <Prospect who={who}/> }
      </ul>
      <p class="sentence" aria-live="polite">{story.sentence(trying.night, chosen)}</p>
    }
  </section>
}

view Prospect(who: Size) {
  (untried, fate) = (fates.fate(game.tonight, who), fates.fate(trying.night, who))

  <li class="guest-{who}">
    <GuestLine
      who={who}
      class="prospect"
      id="choose-{who}"
      aria-pressed={game.chosen_guest == who}
      on.click={game.choose_guest(who)}
    >
      <span class="fate">
        if fate != untried {
          <span class="untried">"{story.destination(untried, who)} → "</span>
        }
        <span class.right={fate == :room(who)} class.undecided={fate == :undecided}>
          {story.destination(fate, who)}
        </span>
      </span>
    </GuestLine>
  </li>
}
