// The drawings of garments. Each hangs down from the origin, in its owner's fabric.
import ../rules/garment { Kind }
import ../rules/neighbor { Neighbor }

table outline(kind: Kind) -> Str {
  :sock     => "M-9 0H7V26l7 8q4 8-4 11q-5 1-10-4l-7-7q-3-3-2-8z"
  :shirt    => "M-21 0H21L37 21l-10 8l-6-7V64q-21 7-42 0V22l-6 7l-10-8z"
  :dress    => "M-16 0H16l4 12l-6 4l-3 15L30 80q-14 9-30 5q-16 4-30-5L-11 31l-3-15l-6-4z"
  :trousers => "M-19 0H19L25 84H7L0 28L-7 84H-25z"
  :towel    => "M-24 0H24V72l-4-4l-4 4l-4-4l-4 4l-4-4l-4 4l-4-4l-4 4l-4-4l-4 4l-4-4l-4 4z"
  :sheet    => "M-54 0H54q-3 44 1 86q-18 7-37 2t-36 0t-37-2q4-42 1-86z"
}

table seams(kind: Kind) -> Str {
  :sock     => "M-9 8H7M11 31q-8 3-8 12M-9 25q7 2 5 11"
  :shirt    => "M-10 0l4 12l6-6l6 6l4-12M0 6V67M8 22h8v8H8z"
  :dress    => "M-9 0q9 16 18 0M-11 31H11M-5 36l-8 46M5 36l8 46"
  :trousers => "M-19 8H19M0 8V28M-11 8q0 9-9 10M11 8q0 9 9 10"
  :towel    => "M-24 56H24M-24 61H24"
  :sheet    => "M-54 10H54M-26 14q-4 36 2 70M24 14q4 36-2 72"
}

pub table height(kind: Kind) -> F64 {
  :sock               => 46.0
  :shirt              => 68.0
  :towel              => 72.0
  :dress or :trousers => 86.0
  :sheet              => 91.0
}

// `damp` is the percentage of it that's dark with water. Cloth dries from the top down.
pub view Cloth(kind: Kind, owner: Neighbor, damp: Int = 0) {
  <path class="fabric-{owner.name}" d={outline(kind)}/>
  <rect
    class="damp cut-{kind.name}"
    x="-60"
    y={height(kind) * F64(100 - damp) / 100.0}
    width="120"
    height={height(kind) * F64(damp) / 100.0}
  />
  <path class="seams" d={seams(kind)}/>
  <path class="hem" d={outline(kind)}/>
}

// A garment in a square of its own, for a card.
pub view Swatch(kind: Kind, owner: Neighbor, damp: Int = 0) {
  live side = max(height(kind), F64(kind.width)) + 8.0

  <svg
    class="swatch"
    viewBox="{-@side / 2.0} {(height(kind) - @side) / 2.0} {@side} {@side}"
    aria-hidden="true"
  >
    <Cloth kind={kind} owner={owner} damp={damp}/>
  </svg>
}

// Every Cloth on the page refers to these. The fabrics differ in pattern as well as in color.
pub view Fabrics() {
  <svg class="definitions" aria-hidden="true">
    <defs>
      for kind in Kind.all {
        <clipPath id="cut-{kind.name}"><path d={outline(kind)}/></clipPath>
      }
      for owner in Neighbor.all {
        <pattern
          id="fabric-{owner.name}"
          class="owner-{owner.name}"
          width="14"
          height="14"
          patternUnits="userSpaceOnUse"
        >
          <rect class="dye" width="14" height="14"/>
          <path class="print" d={print(owner).0} stroke-width={print(owner).1}/>
        </pattern>
      }
    </defs>
  </svg>
}

// The path that's repeated over a fabric, and how thickly it's drawn.
table print(owner: Neighbor) -> (Str, F64) {
  :okafor    => ("M3.5 3.5h0M10.5 10.5h0", 4.5)
  :lindqvist => ("M-2 7h18", 6.0)
  :pia       => ("M-2 7h18M7-2v18", 2.5)
  :rao       => ("M3.5-2v18M10.5-2v18", 1.6)
  :juno      => ("M-7 4l7 6l7-6l7 6l7-6", 2.2)
  :mei       => ("M7 4v6M4.4 5.5l5.2 3M9.6 5.5l-5.2 3", 1.8)
}
