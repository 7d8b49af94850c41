import ./play
import ./views/bars { BottomBar, TopBar }
import ./views/beaches { Beaches }
import ./views/ending { Ending }
import ./views/plan { Plan }
import ./views/profile { Profile }
import ./views/rain { Rain }

var is_browsing = false

view Page() {
  <main class="dark">
    <TopBar on.browse={@is_browsing = true}/>
    <div class="stage">
      <Profile/>
      <Plan/>
      <Rain storm={play.storm}/>
      if play.has_storm_come { <Ending on.browse={@is_browsing = true}/> }
    </div>
    <BottomBar/>
    if @is_browsing { <Beaches on.close={@is_browsing = false}/> }
  </main>
}
