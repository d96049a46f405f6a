import ./picture/board { PlanBoard }
import ./rules/floors
import ./rules/plan { Plan }

view Page() {
  live floor = floors.all[9]

  <div class="hotel">
    <header class="masthead"><h1>"The Revolving Door Hotel"</h1></header>
    <main>
      <section class="stage">
        <PlanBoard plan={Plan(@floor.lobby, @floor.stock(), doors: @floor.solution)}/>
      </section>
      <section class="desk">
        <h2>{@floor.name}</h2>
        <p class="note">{@floor.note}</p>
      </section>
    </main>
  </div>
}
