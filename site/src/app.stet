// An Atlas of New Heavens, which finds a storyteller's figures among the stars of a made-up sky.
import ./chart/plate { Plate }

view Page() {
  <main class="dark"><Plate/></main>
}
