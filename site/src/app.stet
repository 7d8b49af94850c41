import ./play
import ./views/bars { BottomBar, TopBar }
import ./views/ending { Ending }
import ./views/plan { Plan }
import ./views/profile { Profile }
import ./views/rain { Rain }

view Page() {
  <main class="dark">
    <TopBar/>
    <div class="stage">
      <Profile/>
      <Plan/>
      <Rain storm={play.storm}/>
      if play.has_storm_come { <Ending/> }
    </div>
    <BottomBar/>
  </main>
}
