import ./art/kappa { Kappa }
import ./art/scenery { Fireflies, Landscape, Lantern, Rock }
import ./art/villager { Villager }
import ./rules/game { Game }

view Page() {
  live game = Game()

  <main class="light">
    <h1>"Manners at the River"</h1>
    <svg viewBox="0 0 960 440" role="img" aria-label="You kneel on a riverbank, facing a kappa">
      <Landscape sky={:sunset} mended={@game.mended}/>
      <Lantern x={412} y={396}/>
      <g transform="translate(312 392) scale(-1 1)"><Villager/></g>
      <g transform="translate(622 380)"><Rock/><Kappa temper={@game.temper}/></g>
      <Fireflies/>
    </svg>
  </main>
}
