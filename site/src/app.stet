import ./ui/stage { Stage }

view Page() {
  <main class="light" style.--skin="#f3c6a0">
    <h1>"Those Are Your Feet"</h1>
    <Stage/>
  </main>
}
