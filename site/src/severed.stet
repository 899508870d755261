// Heads that have been cut off, which tumble off the paper.
import ./faces { ScaredFace }
import ./geometry { Frame }
import ./lunch { Lunch }
import ./shapes { transform }

data Severed { key id: Int, lunch: Lunch, frame: Frame }

var falling: List<Severed> = []
var next_id = 0

pub action drop_head(lunch: Lunch, frame: Frame) {
  overlap if running

  id = @next_id
  @next_id += 1
  @falling.push(Severed { id, lunch, frame })
  await sleep(1.2s)
  @falling.retain(head => head.id != id)
}

pub view FallingHeads() {
  for head in @falling {
    <g transform={transform(Frame { origin: head.frame.origin })}>
      <path class="spark" d="M0-34v-18M29-17l16-9M29 17l16 9M0 34v18M-29 17l-16 9M-29-17l-16-9"/>
      <g class="flung" class.leftward={head.frame.angle < 0.0}>
        <g class="severed"><ScaredFace lunch={head.lunch}/></g>
      </g>
    </g>
  }
}
