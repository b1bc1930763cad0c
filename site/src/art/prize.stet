// A night's lantern, which hangs dark until the night is won.
import ../rules/winning
import ./scenery { Lantern }

pub view PrizeLantern(lantern: winning.Lantern?) {
  <svg
    class="prize"
    class.gold={lantern == :gold}
    class.unlit={lantern is none}
    viewBox="-34 -34 68 68"
    aria-hidden="true"
  >
    if lantern == :gold { <circle class="rays" r="28"/> }
    <Lantern x={0} y={0}/>
  </svg>
}
