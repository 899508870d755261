// Draws the beast in its pond, for the paper, the poster and the cards. Whatever the poster needs
// is styled by attributes, so that the saved file looks the same without the page's style sheet.
import ./camera { close_view_of }
import ./faces { Face, ScaredFace, ink }
import ./geometry { Bounds, Frame, Point }
import ./lunch { Lunch }
import ./shapes {
  dots, face_frame, neck_outline, neck_radius_at, pond_frame, rough_line, smooth_line, smooth_loop,
  transform, view_box,
}
import ./skeleton { Bone, Figure, Limb, head_radius }

const skin = "#6fb08a"
const dark_skin = "#478a69"
const pale_skin = "#d9ecc0"
const water = "#cfe4e0"
const ripple = "#7fb0b0"

// Beyond this, a miniature's faces are too small to make out, and 24 of them are slow to draw.
const most_necks_in_detail = 150

// Several pictures can be on the page at once, so each puts this in the ids of its parts. The
// number tells apart pictures of one kind, such as the cards'.
pub data PictureId { kind: Literal, number: Int = 0 }

pub view Beast(
  id: PictureId,
  body: [Point],
  bones: [Bone],
  limbs: [Limb],
  are_golden: [Bool] = [],
  scared: Int? = none,
) {
  live around = Bounds.around(body)

  <defs>
    for lunch in Lunch.all {
      <g id="face-{id.kind}-{id.number}-{lunch.name}"><Face lunch={lunch}/></g>
    }
  </defs>
  <g stroke={ink} stroke-linecap="round" stroke-linejoin="round">
    <Pond around={@around}/>

    // The outer necks come first, so that each one is tucked under the joint that it grows from.
    for i in reverse 0..bones.size {
      <g class="neck" class.golden={are_golden.get(i) == true} transform={transform(limbs[i].base)}>
        <NeckShape bone={bones[i]}/>
      </g>
    }
    <Body id={id} outline={body} around={@around}/>
  </g>
  <g>
    for i, bone in bones if bone.is_head key i {
      <g
        class="head"
        data-lunch={bone.lunch.name}
        transform={transform(face_frame(bone, limbs[i]))}
      >
        if scared == i {
          <g class="scared"><ScaredFace lunch={bone.lunch}/></g>
        } else {
          <use href="#face-{id.kind}-{id.number}-{bone.lunch.name}"/>
        }
      </g>
    }
  </g>
}

pub view Miniature(picture_id: PictureId, figure: Figure, ...svg) {
  <svg role="img" viewBox={view_box(close_view_of(figure))} ...>
    if figure.bones.size <= most_necks_in_detail {
      <Beast id={picture_id} body={figure.body} bones={figure.bones} limbs={figure.limbs}/>
    } else {
      <Thicket id={picture_id} figure={figure}/>
    }
  </svg>
}

// A beast in a few paths. Each neck is a plain line, and each face a dot of its color.
view Thicket(id: PictureId, figure: Figure) {
  live around = Bounds.around(figure.body)
  live necks = List.filled_by(figure.bones.size, i => rough_line(figure.line(i))).join("")

  <g stroke={ink} stroke-linecap="round" stroke-linejoin="round" fill="none">
    <Pond around={@around}/>
    <path d={@necks} stroke-width="22"/>
    <path class="necks" d={@necks} stroke={skin} stroke-width="16"/>
    <Body id={id} outline={figure.body} around={@around}/>
    for lunch in Lunch.all {
      faces =
        dots(figure.heads().filter(i => figure.bones[i].lunch == lunch).map(i => figure.tip(i)))
      <path d={faces} stroke-width={2.0 * head_radius + 6.0}/>
      <path class="faces" d={faces} stroke={lunch.color} stroke-width={2.0 * head_radius}/>
    }
  </g>
}

// Each trunk has its own green, so that the eye can follow it through a tangle.
fn skin_of(bone: Bone) -> Literal {
  match (bone.trunk_root.x + bone.trunk_root.y).floor_mod(5) {
    0 => "#5ca293"
    1 => "#88b978"
    2 => "#5f9f74"
    3 => "#84c0a0"
    else => skin
  }
}

view NeckShape(bone: Bone) {
  live radius = neck_radius_at(bone.route.size + 1)

  <path
    class="skin"
    d={neck_outline(bone)}
    fill={skin_of(bone)}
    stroke-width="5"
    paint-order="stroke"
  />
  <path
    d={smooth_line(bone.curve)}
    fill="none"
    stroke={pale_skin}
    stroke-width={0.55 * @radius}
    stroke-dasharray="2 11"
  />
  if not bone.is_head {
    <circle
      cx={bone.tip().x}
      cy={bone.tip().y}
      r={@radius + 3.0}
      fill={dark_skin}
      stroke-width="2.5"
    />
  }
}

view Pond(around: Bounds) {
  <g transform={transform(pond_frame(around))} fill="none" stroke-width="2.5">
    <path
      d="M-225 0c5-30 110-40 225-40s228 12 228 42s-110 38-230 38s-228-12-223-40z"
      fill={water}
      stroke="none"
    />
    <path
      d="M-120 8q50 16 120 14t118-16M-190 12q20 8 40 8M150 22q25-2 42-10M-50 31h60"
      stroke={ripple}
    />
    <path d="M177-52l26-20l-2 33z" fill={dark_skin}/>
    <path d="M134 0c-2-36 36-22 50-50l8 6c-10 30-36 20-34 44q-12 5-24 0z" fill={skin}/>
    <path d="M124 4q22 10 46-1" stroke={ripple}/>
    <path d="M-196-2q-2-28-10-44M-186 0q2-36 0-58M-177-2q4-20 16-30" stroke={dark_skin}/>
    <path d="M-203-39l-5-13M-186-48v-16" stroke="#8a5a3a" stroke-width="7"/>
  </g>
}

view Body(id: PictureId, outline: [Point], around: Bounds) {
  live shape = smooth_loop(outline)

  <clipPath id="body-{id.kind}-{id.number}"><path d={@shape}/></clipPath>
  <path class="body" d={@shape} fill={skin} stroke="none"/>
  <g clip-path="url(#body-{id.kind}-{id.number})">
    // The markings are drawn in a square from 0 to 100, which is stretched over the body.
    <g transform="translate({around.left} {around.top}) scale({around.width() / 100.0} {around.height() / 100.0})">
      <ellipse cx="50" cy="92" rx="30" ry="52" fill={pale_skin} stroke="none"/>
      <path
        d="M32 54q18 7 36 0M26 68q24 8 48 0M23 83q27 8 54 0"
        fill="none"
        stroke={skin}
        stroke-width="1.6"
      />
      <path
        d="M20 36h1M12 54h.1M31 22h.1M76 30h2M87 52h.1M64 18h.1"
        stroke={dark_skin}
        stroke-width="5"
      />
    </g>
  </g>
  <path d={@shape} fill="none" stroke-width="3.2"/>
}
