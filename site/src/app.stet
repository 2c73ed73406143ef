// Mending Animal Tracks. rules/ has the pure code and its claims, state/ has what the page knows,
// and views/ draws it.
import ./views/map
import ./views/transport

view Page() {
  <div class="app">
    <header class="top"><h1>"Mending Animal Tracks"</h1></header>
    <main class="stage">
      <map.Overhead/>
      <transport.Transport/>
    </main>
  </div>
}
