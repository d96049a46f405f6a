import icons { Icon }
import widgets/tooltips
import ./panels/posts { Installer }
import ./panels/toolbox { Advice, EditButtons, Toolbox }
import ./panels/transport { Transport }
import ./picture/board { NightBoard }
import ./picture/layout
import ./rules/floors
import ./state/game
import ./state/replay

view Page() {
  live floor = floors.all[0]

  <div class="hotel">
    <header class="masthead"><h1>"The Revolving Door Hotel"</h1></header>
    <main>
      <Stage/>
      <section class="desk">
        <h2>{@floor.name}</h2>
        <p class="note">{@floor.note}</p>
        if replay.film is none { <Toolbox/> }
        <MainButton/>
      </section>
    </main>
    <tooltips.Tooltips/>
  </div>
}

view Stage() {
  live lobby = game.plan.lobby

  <section class="stage" style.--aspect={F64(layout.width(@lobby)) / F64(layout.height(@lobby))}>
    if replay.film is some(film) {
      <div class="picture">
        <NightBoard lobby={film.lobby} night={film.night} now={replay.playhead}/>
      </div>
      <div class="controls"><Transport/></div>
    } else {
      <div class="picture"><Installer/></div>
      <div class="controls"><EditButtons/><Advice/></div>
    }
  </section>
}

// This is one button that changes its job, so that it keeps the keyboard's focus.
view MainButton() {
  live is_installing = replay.film is none

  <button
    class="main-button"
    class.primary={@is_installing}
    on.click={
      if @is_installing { replay.start(game.plan.lobby, game.tonight) } else { replay.close() }
    }
  >
    if @is_installing {
      <Icon name={icons.concierge_bell}/>"Let them in"
    } else {
      <Icon name={icons.wrench}/>"Back to the doors"
    }
  </button>
}
