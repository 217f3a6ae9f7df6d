import ./views/library { Library }

view Page() {
  <main class="dark"><Library/></main>
}
