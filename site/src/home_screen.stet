// The first screen.
import ./layout { Shell }

view HomeScreen() at "/" in Shell {
  <h1>"Return This Container First"</h1>
}
