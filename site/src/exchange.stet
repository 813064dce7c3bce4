// The pieces that show a trade, whether it's suggested, offered or agreed.
import avatar { Avatar }
import icons { Icon }
import ../../share/minutes { duration }
import ../../share/reach { Height, Reach }
import ../../share/task { Task, total_minutes }
import ../../src/partners { Exchange, Neighbor }
import ../../src/trades { Phase }
import ./wall { Flower, Hands, Lane, Wall }

view NeighborHeading(neighbor: Neighbor) {
  <div class="neighbor">
    <Avatar name={neighbor.name}/>
    <div>
      <h3>{neighbor.name}</h3>
      <p class="about">
        <small class="muted">
          if not neighbor.neighborhood.is_blank() { "{neighbor.neighborhood} · " }
          "Works at {neighbor.reach.describe()}"
        </small>
        if neighbor.entrance is :step_free {
          <span class="badge success"><Icon name={icons.accessibility}/>"Step-free garden"</span>
        } else {
          <span class="badge">"Garden has steps"</span>
        }
        if neighbor.bench is some(height) { <span class="badge">"Bench at {height} cm"</span> }
      </p>
    </div>
  </div>
}

// One person's half of a trade, with its total.
pub view Side(hands: Hands, name: Str, tasks: List<Task>, children: view()) {
  <div class="side-of-trade {hands.name}">
    <p class="side-heading">
      <span>
        if hands is :mine { "You do for {name}" } else { "{name} does for you" }
      </span>
      <span class="total">{duration(total_minutes(tasks))}</span>
    </p>
    children()
  </div>
}

// A whole trade in a list, with a line for each job. `children` is its button.
pub view TradeCard(
  neighbor: Neighbor,
  exchange: Exchange,
  my_bench: Height?,
  done_ids: List<Text> = [],
  children: view(),
) {
  <article class="card trade-card">
    <NeighborHeading neighbor={neighbor}/>
    <div class="sides">
      <Side hands={:mine} name={neighbor.name} tasks={exchange.mine}>
        <TaskLines
          hands={:mine}
          name={neighbor.name}
          bench={my_bench}
          tasks={exchange.mine}
          done_ids={done_ids}
        />
      </Side>
      <Icon name={icons.arrow_left_right} class="wide-only"/>
      <Side hands={:theirs} name={neighbor.name} tasks={exchange.theirs}>
        <TaskLines
          hands={:theirs}
          name={neighbor.name}
          bench={neighbor.bench}
          tasks={exchange.theirs}
          done_ids={done_ids}
        />
      </Side>
    </div>
    <div class="row actions">children()</div>
  </article>
}

view TaskLines(hands: Hands, name: Str, bench: Height?, tasks: List<Task>, done_ids: List<Text>) {
  <ul class="task-lines">
    for task in tasks {
      <li class.done={done_ids.has(task.job_id)}>
        <span>{task.details.title}</span>
        <small>"{task.details.height} cm · {duration(task.details.minutes)}"</small>
        <Carrying task={task} hands={hands} name={name} bench={bench}/>
      </li>
    }
  </ul>
}

// Says whose bench a brought job goes to, and who brings it. `name` is the partner's, and
// `bench` is the helper's, as it is now.
pub view Carrying(task: Task, hands: Hands, name: Str, bench: Height?) {
  if task.place is :bench {
    <small class="carrying">
      if hands is :mine {
        "{name} brings it to your bench"
      } else {
        "You bring it to {name}'s bench"
      }
      if bench is some(height) { ", at {height} cm" }
    </small>
  }
}

// Draws each person's reach with the jobs that they'd do, and says who the partner is. The jobs
// are numbered as the lists beside it are, even if `shown_ids` leaves some out.
pub view ExchangeFigure(
  exchange: Exchange,
  neighbor: Neighbor,
  my_reach: Reach?,
  my_bench: Height?,
  shown_ids: List<Text>? = none,
) {
  live lanes = [
    Lane {
      hands: :mine,
      label: "You",
      reach: my_reach,
      flowers: flowers(exchange.mine, :mine, my_bench, 1, shown_ids),
    },
    Lane {
      hands: :theirs,
      label: short_name(neighbor.name),
      reach: neighbor.reach,
      flowers: flowers(exchange.theirs, :theirs, neighbor.bench, exchange.mine.size + 1, shown_ids),
    },
  ]

  <aside class="stack">
    <Wall lanes={@lanes}/>
    <div class="card stack">
      <NeighborHeading neighbor={neighbor}/>
      if not neighbor.introduction.is_blank() {
        <p class="introduction">{neighbor.introduction}</p>
      }
    </div>
  </aside>
}

// A drawing's text can't wrap.
fn short_name(name: Str) -> Text { name.trim().cut(' ').0.first_bytes(16) }

// A brought job is drawn at the height that the helper's bench has now, if they still have one.
fn flowers(
  tasks: [Task],
  hands: Hands,
  bench: Height?,
  first_number: Int,
  shown_ids: List<Text>?,
) -> List<Flower> {
  var shown = List<Flower>()
  for i, task in tasks {
    if shown_ids is some(ids) and not ids.has(task.job_id) { continue }
    height = if task.place is :bench { bench else continue } else { task.details.height }
    shown.push(Flower { number: first_number + i, height, hands })
  }

  shown
}

pub view PhaseBadge(phase: Phase) {
  match phase {
    :my_turn => <span class="badge warning">"Waiting for you"</span>
    :their_turn => <span class="badge warning">"Waiting for them"</span>
    :under_way => <span class="badge primary">"Under way"</span>
    :finished => <span class="badge success">"Finished"</span>
    :ended => <span class="badge">"Ended"</span>
  }
}
