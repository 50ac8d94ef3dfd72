import ./desk { Desk }

view Page() {
  <main class="app"><Desk/></main>
}
