// What's around every screen.
import icons { Icon }

pub view Frame(children: view()) {
  <div class="frame light">
    <header class="bar">
      <a class="button" href="/"><Icon name={icons.house}/>"Home"</a>
    </header>
    <main>children()</main>
  </div>
}
