import icons { Icon }
import router
import widgets/toasts
import widgets/tooltips
import ./panels/bulletin { Bulletin }
import ./panels/decorator { Decorator }
import ./panels/forecast_panel { ForecastPanel }
import ./panels/handbook { Handbook, HouseRules }
import ./panels/icon_button { IconButton }
import ./panels/keys
import ./panels/lift { Lift }
import ./panels/posts { Installer }
import ./panels/register { Register }
import ./panels/toolbox { Advice, EditButtons, HintButton, Toolbox }
import ./panels/transport { Transport }
import ./picture/board { NightBoard }
import ./picture/layout
import ./state/game
import ./state/place
import ./state/replay

task go_to_address {
  restart on router.url

  destination = place.from_address()
  if place.is_puzzle_in_address() and destination is not :shared(_, _) {
    toasts.show("That puzzle's link is damaged, so here's one of ours.", kind: :warning)
  }

  if destination != game.here {
    replay.close()
    game.go_to(destination)
  }

  // The first unsolved floor changes with each win, so Back and Reload need this one by its number.
  if place.named_by_address() is none { router.replace(destination.address()) }
}

view Page() {
  live sign = game.here.sign()

  <title>"{@sign.name} · The Revolving Door Hotel"</title>
  <div class="hotel" on.keydown={keys.press(event)}>
    <header class="masthead">
      <h1>"The Revolving Door Hotel"</h1>
      <Lift/>
      <IconButton label="Handbook" icon={icons.book_open} on.click={handbook.open()}/>
    </header>
    <main>
      <div class="sign">
        <p class="eyebrow">{@sign.eyebrow}</p>
        <h2>{@sign.name}</h2>
        <p class="note">{@sign.note}</p>
      </div>
      <Stage/>
      <div class="desk">
        if replay.film is some(film) { <Bulletin film={film}/> } else { <Toolbox/> }
        <MainButton/>
        if replay.film is some(film) {
          <Register film={film}/>
        } else {
          <ForecastPanel/>
          <HouseRules/>
        }
      </div>
    </main>
    if handbook.is_open { <Handbook/> }
    <toasts.ToastList/>
    <tooltips.Tooltips/>
  </div>
}

view Stage() {
  live lobby = game.plan.lobby

  <section class="stage" style.--aspect={F64(layout.width(@lobby)) / F64(layout.height(@lobby))}>
    if replay.film is some(film) {
      <div class="picture">
        <NightBoard
          lobby={film.lobby}
          night={film.night}
          now={replay.playhead}
          picked_out={replay.picked_out}
          misleading={replay.misleading}
        />
      </div>
      <div class="controls"><Transport/></div>
    } else {
      <div class="picture">
        match game.job {
          :doors => <Installer key={game.here.key()}/>
          :furnishings => <Decorator/>
        }
      </div>
      <div class="controls">
        <EditButtons/>
        <Advice/>
        if game.has_hints { <HintButton/> }
      </div>
    }
  </section>
}

// This is one button that changes its job, so that it keeps the keyboard's focus.
view MainButton() {
  live is_installing = replay.film is none

  <button
    class="main-button"
    class.primary={@is_installing}
    on.click={if @is_installing { replay.start() } else { replay.close() }}
  >
    if @is_installing {
      <Icon name={icons.concierge_bell}/>"Let them in"
    } else {
      <Icon name={icons.wrench}/>"Back to the doors"
    }
  </button>
}
