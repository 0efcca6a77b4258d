import ./house { House }

view Page() {
  <main class="light"><House/></main>
}
