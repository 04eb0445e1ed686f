// The first screen, where everyone sees the rooms.
import ./layout { Shell }

view BoardScreen() at "/" in Shell {
  <h1>"Board"</h1>
  <p class="empty">"No rooms yet"</p>
}
