// The first screen after signing in.
import ./layout { Shell }

view Home() at "/" in Shell {
  <main class="flow"><h1>"What we still need"</h1></main>
}
