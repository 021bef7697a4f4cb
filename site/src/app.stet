view Page() {
  <main class="flow"><h1>"The Worn Number Stone"</h1></main>
}
