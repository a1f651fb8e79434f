// Portraits from the waist up. The origin of each is the middle of the sill that they stand behind.
import ../rules/neighbor { Neighbor }

pub table Mood | mouth: Str {
  hopeful      | "M-4-33q4 3 8 0"
  impatient    | "M-4-32h8M-9-49l6 2M9-49l-6 2"
  delighted    | "M-6-35q6 9 12 0z"
  sorry        | "M-4-31q4-4 8 0M-9-47l6-2M9-47l-6-2"
}

table hair(owner: Neighbor) -> Str {
  :okafor    => "M-17-44q-7-24 12-24q-5-11 6-8q13-4 9 9q13 5 7 23q-17-15-34 0z"
  :lindqvist => "M-16-38q-7-11 3-17q-2 8-3 17zM16-38q7-11-3-17q2 8 3 17zM-9-34q3-8 9-5q6-3 9 5q-9-4-18 0z"
  :pia       => "M-17-40q-3-20 11-22a8 8 0 1 1 12 0q14 2 11 22q-4-12-17-15q-13 3-17 15z"
  :rao       => "M-17-42q-4-21 15-21q23-3 19 21q-3-10-9-12q-14 7-21 2z"
  :juno      => "M-17-40l-4-18l8 2l0-12l8 6l6-12l5 12l9-6l-1 12l8-1l-5 17q-3-12-17-12t-17 12z"
  :mei       => "M-21-27q-5-35 21-35t21 35h-7q3-12-1-24h-26q-4 12-1 24z"
}

pub view Portrait(owner: Neighbor, mood: Mood) {
  <g class="person owner-{owner.name} mood-{mood.name}">
    <Bust mood={mood}/>
    <path class="hair" d={hair(owner)}/>
    if owner is :rao | :pia {
      <g class="glasses"><circle cx="-6" cy="-43" r="5.5"/><circle cx="6" cy="-43" r="5.5"/></g>
    }
  </g>
}

// Your hand works to and fro as the rope runs through it.
pub view You(mood: Mood, reeled: Int) {
  live hand_x = (84.0 + 4.0 * (F64(reeled) / 14.0).sin()).round_to(1)

  <g class="person you">
    <path class="arm" d="M20-17Q55-8 {@hand_x} -42"/>
    <circle class="skin" cx={@hand_x} cy="-43" r="6"/>
    <path class="sleeve" d="M14-16h20"/>
    <Bust mood={mood}/>
    <path class="apron" d="M-12 0v-24h4v9h16v-9h4V0z"/>
    <path
      class="hair"
      d="M-17-42q-2-20 17-20l-11-9q10-3 12 6q5-10 14-4l-11 7q15 2 13 20q-17-17-34 0z"
    />
  </g>
}

view Bust(mood: Mood) {
  <path class="clothes" d="M-25 0q-1-27 25-27t25 27z"/>
  <circle class="skin" cy="-42" r="17"/>
  <path class="cheeks" d="M-11-36h0M11-36h0"/>
  <path class="eyes" d="M-6-43v1M6-43v1"/>
  <path class="mouth" d={mood.mouth}/>
}

// A wicker basket, with a layer of its owner's fabric for each garment that's in it.
pub view Hamper(owner: Neighbor, layers: Int) {
  <g class="hamper owner-{owner.name}">
    for layer in 0..layers {
      <rect
        class="clothes"
        x={-19 + layer % 2 * 3}
        y={-21 - 5 * layer}
        width="35"
        height="6"
        rx="3"
      />
    }
    <path
      class="wicker"
      d="M-23-16h46l-5 18h-36zM-21-10h42M-20-4h40M-11-16l2 18M0-16v18M11-16l-2 18"
    />
  </g>
}
