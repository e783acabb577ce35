// A circular board of a hospital's linen carts.
import ./board/board { Board }

view Page() {
  <div class="app">
    <header class="top">
      <h1><img src="/icon.svg" alt=""/>"Linen Cart Loop"</h1>
    </header>
    <main><Board/></main>
  </div>
}
