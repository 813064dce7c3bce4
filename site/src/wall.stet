// A drawing of a garden wall. Each person's reach is a band across it, and each job is a flower
// that has grown to that job's height.
import ../../share/reach { Height, Reach }

// Whose hands a job needs. Every screen uses the same two colors for that.
pub type Hands = mine | theirs

// `number` is the job's number in the list beside the drawing.
pub data Flower { key number: Int, height: Height, hands: Hands }
pub data Lane { key hands: Hands, label: Text, reach: Reach?, flowers: List<Flower> = [] }

table Landmark | height: Height | label: Str {
  ground       | 0              | "Ground"
  raised_bed   | 50             | "Raised bed"
  railing      | 100            | "Railing"
  trellis      | 150            | "Trellis"
  doorway      | 200            | "Doorway"
  pergola      | 250            | "Pergola"
  gutter       | 300            | "Gutter"
}

// One unit of the drawing is one centimeter.
const ground = 320
const left_edge = 70
const width = 260

fn level(height: Height) -> Int { ground - height }

pub view Wall(lanes: List<Lane>) {
  <svg class="wall" viewBox="0 0 334 372" role="img" aria-label={describe(lanes)}>
    <rect class="sky" x={left_edge} y="2" width={width} height={ground + 18} rx="10"/>
    for landmark in Landmark.all {
      y = level(landmark.height)
      <line class="rule" x1={left_edge} x2={left_edge + width} y1={y} y2={y}/>
      <text class="height" x={left_edge - 7} y={y}>"{landmark.height} cm"</text>
      <text class="landmark" x={left_edge - 7} y={y + 13}>{landmark.label}</text>
    }
    <rect class="soil" x={left_edge} y={ground} width={width} height="20"/>
    for i, lane in lanes {
      <LaneDrawing lane={lane} left={left_edge + i * width / lanes.size} span={width / lanes.size}/>
    }
  </svg>
}

view LaneDrawing(lane: Lane, left: Int, span: Int) {
  <g class="lane {lane.hands.name}">
    if lane.reach is some(reach) {
      <rect
        class="band"
        x={left + 6}
        y={level(reach.high)}
        width={span - 12}
        height={max(1, reach.high - reach.low)}
        rx="6"
      />
    }
    <text class="who" x={left + span / 2} y={ground + 40}>{lane.label}</text>
  </g>
  for i, flower in lane.flowers {
    <FlowerDrawing
      flower={flower}
      x={left + 6 + (span - 12) * (2 * i + 1) / (2 * lane.flowers.size)}
    />
  }
}

view FlowerDrawing(flower: Flower, x: Int) {
  live y = level(flower.height)

  <g class="flower {flower.hands.name}">
    <line class="stem" x1={x} x2={x} y1={ground} y2={@y}/>
    if flower.height >= 45 {
      <path class="leaf" d="M{x} {@y + 38} q2 -15 16 -16 q0 14 -16 16"/>
    }
    for petal in 0..6 {
      <circle class="petal" cx={x} cy={@y - 10} r="6" transform="rotate({petal * 60} {x} {@y})"/>
    }
    <circle class="heart" cx={x} cy={@y} r="10"/>
    <text x={x} y={@y + 4}>"{flower.number}"</text>
  </g>
}

// What a screen reader says in place of the drawing.
fn describe(lanes: [Lane]) -> Text {
  lanes
    .map(lane => {
      jobs = lane.flowers.map(flower => " Job {flower.number} is at {flower.height} cm.").join("")
      "{lane.label}: {lane.reach?.describe() else "not given yet"}.{jobs}"
    })
    .join(" ")
}

// The number that ties a row of a list to its flower.
pub view Pin(number: Int, hands: Hands) { <span class="pin {hands.name}">"{number}"</span> }
