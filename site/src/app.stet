import ./views/bars { BottomBar }
import ./views/plan { Plan }

view Page() {
  <main class="dark">
    <div class="stage"><Plan/></div>
    <BottomBar/>
  </main>
}
