import ./glyph { Lighting }
import ./monument { Monument }
import ./setter

view Page() {
  <main class="dark">
    <Lighting/>
    <h1>"The Worn Number Stone"</h1>
    <Monument grade={:altar} stone={setter.set(:altar, 1).stone}/>
  </main>
}
