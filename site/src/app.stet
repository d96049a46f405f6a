import widgets/tooltips
import ./panels/posts { Installer }
import ./panels/toolbox { Advice, EditButtons, Toolbox }
import ./picture/layout
import ./rules/floors
import ./state/game

view Page() {
  live floor = floors.all[0]

  <div class="hotel">
    <header class="masthead"><h1>"The Revolving Door Hotel"</h1></header>
    <main>
      <Stage/>
      <section class="desk">
        <h2>{@floor.name}</h2>
        <p class="note">{@floor.note}</p>
        <Toolbox/>
      </section>
    </main>
    <tooltips.Tooltips/>
  </div>
}

view Stage() {
  live lobby = game.plan.lobby

  <section class="stage" style.--aspect={F64(layout.width(@lobby)) / F64(layout.height(@lobby))}>
    <div class="picture"><Installer/></div>
    <div class="controls"><EditButtons/><Advice/></div>
  </section>
}
