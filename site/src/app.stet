import ./stage { Stage }

view Page() {
  <main class="circus dark">
    <div class="proscenium"><Stage/></div>
  </main>
}
