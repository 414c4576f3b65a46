// The dyes, and how fast they run. Ribbons are dyed one after another, so that they can be counted.
import ./knot { Knot, Ribbon }
import ./paths { Course }

const ms_per_ribbon = 700.0
const ms_per_segment = 22.0

// An index into `vats`. Further dyes are mixed as they're needed.
pub type Dye = Int

// The numbers are the color's coordinates in OKLCH.
pub data Vat { name: Text, lightness: F64, chroma: F64, hue: Int }

const vats: List<Vat> = [
  Vat { name: "Madder", lightness: 0.62, chroma: 0.2, hue: 29 },
  Vat { name: "Woad", lightness: 0.66, chroma: 0.15, hue: 252 },
  Vat { name: "Saffron", lightness: 0.83, chroma: 0.17, hue: 83 },
  Vat { name: "Verdigris", lightness: 0.72, chroma: 0.14, hue: 168 },
  Vat { name: "Orchil", lightness: 0.67, chroma: 0.18, hue: 322 },
  Vat { name: "Weld", lightness: 0.84, chroma: 0.19, hue: 125 },
]

pub fn vat(dye: Dye) -> Vat {
  if vats.get(dye) is some(named) { return named }

  // Stepping round by the golden angle keeps each new hue well away from the last few.
  hue = (dye * 137 + 165) % 360
  Vat { name: "Dye {dye + 1}", lightness: 0.6 + F64(dye % 3) / 10.0, chroma: 0.14, hue }
}

// A ribbon as it's drawn, and the dye that it's to get, if any.
pub data Strand { course: Course, dye: Dye? }

fn Strand.dyeing_ms(self) -> F64 {
  if @dye is none { 0.0 } else { ms_per_ribbon + ms_per_segment * @course.length() }
}

pub fn total_ms(strands: [Strand]) -> F64 { strands.sum(strand => strand.dyeing_ms()) }

// How far along each strand the dye has run.
pub fn progress(strands: [Strand], elapsed_ms: F64) -> List<F64> {
  var distances = List<F64>(), left_ms = elapsed_ms
  for strand in strands {
    fraction = if strand.dye is none { 0.0 } else { (left_ms / strand.dyeing_ms()).clamp(0.0, 1.0) }
    distances.push(fraction * strand.course.length())
    left_ms -= strand.dyeing_ms()
  }

  distances
}

pub fn finished(strands: [Strand]) -> List<F64> { strands.map(strand => strand.course.length()) }

// The dyes for a knot that's been changed. Each ribbon keeps the dye of the longest one that it
// came from, unless a longer ribbon has taken that.
pub fn inherit(before: Knot, dyes: [Dye], after: Knot) -> List<Dye> {
  var chosen = Map<Int, Dye>()
  for index in longest_first(after) {
    (wanted, taken) = (dyes[parent(before, after.ribbons[index])], chosen.values())
    chosen[index] = if taken.has(wanted) { first_unused(taken + dyes) } else { wanted }
  }

  List.filled_by(after.count(), index => chosen[index])
}

fn parent(before: Knot, child: Ribbon) -> Int {
  segments = Set.of(child.steps.map(step => step.segment))
  for index in longest_first(before) {
    if before.ribbons[index].steps.any(step => segments.has(step.segment)) { return index }
  }

  panic("a change keeps every segment")
}

fn longest_first(knot: Knot) -> List<Int> {
  List.filled_by(knot.count(), index => index).sorted_by(index => -knot.ribbons[index].steps.size)
}

fn first_unused(dyes: [Dye]) -> Dye {
  var dye = 0
  while dyes.has(dye) { dye += 1 }

  dye
}
