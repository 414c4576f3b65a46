// A chip for each ribbon that the dye has reached, which counts its segments as they're dyed.
// Pressing one shows that ribbon alone, so nobody has to tell two colors apart.
import ./dye { Strand, vat }
import ./picture { Colored }

pub view Tally(strands: [Strand], dyed: [F64], edit singled_out: Int?) {
  <div class="tally" role="group" aria-label="Show one ribbon alone">
    for index, strand in strands key index {
      dye = strand.dye else continue
      if dyed[index] == 0.0 { continue }
      segments = dyed[index].floor().to_fixed(0)
      <button
        aria-label="{vat(dye).name}, {segments} segments"
        aria-pressed={@singled_out == index}
        on.click={@singled_out = if @singled_out == index { none } else { some(index) }}
      >
        <svg viewBox="-1 -1 2 2" aria-hidden="true">
          <Colored dye={dye}><circle r="1"/></Colored>
        </svg>
        <span class="wide-only">"{vat(dye).name} "</span>
        <b>{segments}</b>
        <small class="wide-only">" segments"</small>
      </button>
    }
  </div>
}
