// The first screen.
import ./layout { Shell }

view HomeScreen() at "/" in Shell { <p class="empty">"No round has been started yet."</p> }
