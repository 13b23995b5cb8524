import ./tree { Tree }

view Page() {
  <main class="dark">
    <h1>"The Art of Abdicating"</h1>
    <Tree/>
  </main>
}
