// The faces. Each opinion has its own, so that they can be told apart without their colors. They're
// styled by attributes and not by CSS, because they also go in the poster's file.
import ./lunch { Lunch }

pub const ink = "#2b2722"
const bone_white = "#fffaf0"
const gullet = "#6e2530"
const tongue = "#f2788a"

// A face round the origin, about 50 units across.
pub view Face(lunch: Lunch) {
  <g stroke={ink} stroke-width="2" stroke-linecap="round" stroke-linejoin="round" fill="none">
    <g fill={lunch.color}><Skull/></g>
    match lunch {
      :pizza => <Grin/>
      :noodles => <Slurp/>
      :salad => <Smug/>
      :sushi => <Scholar/>
      :cake => <Sweet/>
      :hero => <Snarl/>
    }
  </g>
}

// The face of a head that has seen the sword.
pub view ScaredFace(lunch: Lunch) {
  <g stroke={ink} stroke-width="2" stroke-linecap="round" stroke-linejoin="round" fill="none">
    <g fill={lunch.color}><Skull/></g>
    <Eyes radius={8.0} pupil={1.6}/>
    <path d="M-8 17q0-9 8-9t8 9q-8-3-16 0z" fill={gullet}/>
    <path d="M27-20q6 8 1 10t-1-10z" fill="#bfe4f2" stroke-width="1.5"/>
  </g>
}

view Skull() {
  <path d="M-18-14q-7-8-3-17q4 8 12 10zM18-14q7-8 3-17q-4 8-12 10z" fill={bone_white}/>
  <path d="M-22-3c-1-14 10-19 22-19s23 5 22 19c6 14-5 26-22 26s-28-12-22-26z" stroke-width="2.5"/>
}

view Eyes(radius: F64 = 6.5, pupil: F64 = 2.8) {
  for x in [-9, 9] {
    <circle cx={x} cy="-6" r={radius} fill={bone_white} stroke-width="1.6"/>
    <circle cx={x - x / 9} cy="-5" r={pupil} fill={ink} stroke="none"/>
  }
}

view Grin() {
  <Eyes/>
  <path d="M-14 6q14 4 28 0q-2 12-14 12t-14-12z" fill={gullet}/>
  <path d="M-3 14q5-3 10 0q2 12-5 12t-5-12z" fill={tongue} stroke-width="1.6"/>
}

view Slurp() {
  <path d="M-15-4q5-8 11 0M4-4q6-8 11 0"/>
  <circle cy="10" r="4.5" fill={gullet}/>
  <path d="M0 11c-7 8 8 9 2 15s4 8 7 5" stroke-width="5.5"/>
  <path d="M0 11c-7 8 8 9 2 15s4 8 7 5" stroke={bone_white} stroke-width="2.5"/>
}

view Smug() {
  <Eyes/>
  <path d="M-16-6a7 7 0 0 1 14 0zM2-6a7 7 0 0 1 14 0z" fill="#8fb548" stroke-width="1.6"/>
  <path d="M8 11q8-9 21-2q-9 11-21 2z" fill="#3f9147" stroke-width="1.6"/>
  <path d="M-10 10q8 5 18 1"/>
}

view Scholar() {
  <Eyes radius={8.0} pupil={2.4}/>
  <path d="M-17-6h-5M17-6h5M-1-6a8 8 0 1 0 0 .1M17-6a8 8 0 1 0 0 .1" stroke-width="2.6"/>
  <path d="M1 13l3 6l3-7z" fill={bone_white} stroke-width="1.4"/>
  <path d="M-9 11q9 4 18 0"/>
}

view Sweet() {
  <path d="M0-30q1-6 6-7" stroke-width="1.6"/>
  <circle cy="-26" r="5" fill="#d8324a" stroke-width="1.6"/>
  <Eyes pupil={4.0}/>
  <path d="M-15 8h.1M15 8h.1" stroke="#e96f98" stroke-width="8"/>
  <path d="M-6 8h12q0 8-6 8t-6-8z" fill={gullet}/>
}

view Snarl() {
  <Eyes pupil={2.2}/>
  <path d="M-17-15l14 7M17-15l-14 7" stroke-width="4"/>
  <path d="M-13 7h26q0 10-13 10t-13-10z" fill={gullet}/>
  <path d="M-12 7l4 7l4-7l4 5l4-5l4 7l4-7z" fill={bone_white} stroke-width="1.2"/>
}
