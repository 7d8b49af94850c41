import ./play
import ./views/bars { BottomBar, TopBar }
import ./views/ending { Ending }
import ./views/plan { Plan }

view Page() {
  <main class="dark">
    <TopBar/>
    <div class="stage">
      <Plan/>
      if play.has_storm_come { <Ending/> }
    </div>
    <BottomBar/>
  </main>
}
