// The first screen.
import ./layout { Shell }

view HomeScreen() at "/" in Shell { <h1>"Joint plans"</h1> }
