import ./screens/welcome { Welcome }

view Page() {
  <div class="app light"><Welcome on.start={}/></div>
}
