import icons { Icon }
import ./views/diagram { Diagram, Legend }
import ./views/shifter { Readout, Shifter }

view Page() {
  <div class="app">
    <header class="top-bar"><h1><Icon name={icons.cog}/>"Power Flow"</h1></header>
    <main>
      <section class="stage dark" aria-label="Power flow">
        <Shifter>
          <Diagram/>
          <footer><Readout/><Legend/></footer>
        </Shifter>
      </section>
    </main>
  </div>
}
