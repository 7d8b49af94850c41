import ./levels { levels }
import ./views/plan { Plan }

view Page() {
  <main class="dark">
    <Plan beach={levels[0].beach()}/>
  </main>
}
