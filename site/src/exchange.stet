// The pieces that show a trade, whether it's suggested, offered or agreed.
import avatar { Avatar }
import icons { Icon }
import ../../share/minutes { duration }
import ../../share/reach { Height, Reach }
import ../../share/task { Task, total_minutes }
import ../../src/gardener { Profile }
import ../../src/partners { Exchange, Neighbor }
import ../../src/trades { Phase }
import ./wall { Flower, Hands, Lane, Wall }

// One person's half of a trade. `reach` and `bench` are that person's, as they are now.
pub data Side {
  key hands: Hands,
  partner_name: Text,  // This is the same on both sides.
  reach: Reach?,
  bench: Height?,
  tasks: List<Task>,
  first_number: Int,
}

// Gives the member's side and then their partner's, with the jobs numbered straight through.
pub fn sides_of(exchange: Exchange, my_profile: Profile?, neighbor: Neighbor) -> List<Side> {
  [
    Side {
      hands: :mine,
      partner_name: neighbor.name,
      reach: my_profile?.reach,
      bench: my_profile?.bench,
      tasks: exchange.mine,
      first_number: 1,
    },
    Side {
      hands: :theirs,
      partner_name: neighbor.name,
      reach: neighbor.reach,
      bench: neighbor.bench,
      tasks: exchange.theirs,
      first_number: exchange.mine.size + 1,
    },
  ]
}

// Every job counts as chosen, unless the member is picking among them.
fn is_chosen(task: Task, chosen_ids: List<Text>?) -> Bool { chosen_ids?.has(task.job_id) else true }

view NeighborHeading(neighbor: Neighbor) {
  <div class="neighbor">
    <Avatar name={neighbor.name}/>
    <div>
      <h3>{neighbor.name}</h3>
      <p class="about">
        <small class="muted">
          if not neighbor.neighborhood.is_blank() { "{neighbor.neighborhood} · " }
          "Works at {neighbor.reach.describe()}"
        </small>
        if neighbor.entrance is :step_free {
          <span class="badge success"><Icon name={icons.accessibility}/>"Step-free garden"</span>
        } else {
          <span class="badge">"Garden has steps"</span>
        }
        if neighbor.bench is some(height) { <span class="badge">"Bench at {height} cm"</span> }
      </p>
    </div>
  </div>
}

// Heads a side's jobs with who does them, and the total of those that are chosen.
pub view SidePanel(side: Side, chosen_ids: List<Text>? = none, children: view()) {
  live minutes = total_minutes(side.tasks.filter(task => is_chosen(task, chosen_ids)))

  <div class="side-of-trade {side.hands.name}">
    <p class="side-heading">
      <span>
        if side.hands is :mine {
          "You do for {side.partner_name}"
        } else {
          "{side.partner_name} does for you"
        }
      </span>
      <span class="total">{duration(@minutes)}</span>
    </p>
    children()
  </div>
}

// A whole trade in a list, with a line for each job. `children` is its button.
pub view TradeCard(
  neighbor: Neighbor,
  exchange: Exchange,
  my_profile: Profile?,
  done_ids: List<Text> = [],
  children: view(),
) {
  <article class="card trade-card">
    <NeighborHeading neighbor={neighbor}/>
    <div class="sides">
      for i, side in sides_of(exchange, my_profile, neighbor) {
        if i > 0 { <Icon name={icons.arrow_left_right} class="wide-only"/> }
        <SidePanel side={side}><TaskLines side={side} done_ids={done_ids}/></SidePanel>
      }
    </div>
    <div class="row actions">children()</div>
  </article>
}

view TaskLines(side: Side, done_ids: List<Text>) {
  <ul class="task-lines">
    for task in side.tasks {
      <li class.done={done_ids.has(task.job_id)}>
        <span>{task.details.title}</span>
        <small>"{task.details.height} cm · {duration(task.details.minutes)}"</small>
        <Carrying task={task} side={side}/>
      </li>
    }
  </ul>
}

// Says whose bench a brought job goes to, and who brings it.
pub view Carrying(task: Task, side: Side) {
  if task.place is :bench {
    <small class="carrying">
      if side.hands is :mine {
        "{side.partner_name} brings it to your bench"
      } else {
        "You bring it to {side.partner_name}'s bench"
      }
      if side.bench is some(height) { ", at {height} cm" }
    </small>
  }
}

// Draws each person's reach with the jobs that they'd do, and says who the partner is. The jobs
// are numbered as the lists beside it are, even if `chosen_ids` leaves some out.
pub view ExchangeFigure(sides: List<Side>, neighbor: Neighbor, chosen_ids: List<Text>? = none) {
  live lanes = sides.map(side => Lane {
    hands: side.hands,
    label: if side.hands is :mine { "You" } else { short_name(side.partner_name) },
    reach: side.reach,
    flowers: flowers(side, chosen_ids),
  })

  <aside class="stack">
    <Wall lanes={@lanes}/>
    <div class="card stack">
      <NeighborHeading neighbor={neighbor}/>
      if not neighbor.introduction.is_blank() {
        <p class="introduction">{neighbor.introduction}</p>
      }
    </div>
  </aside>
}

// A drawing's text can't wrap.
fn short_name(name: Str) -> Text { name.trim().cut(' ').0.first_bytes(16) }

// A brought job is drawn at the height that the helper's bench has now, if they still have one.
fn flowers(side: Side, chosen_ids: List<Text>?) -> List<Flower> {
  var shown = List<Flower>()
  for i, task in side.tasks {
    if not is_chosen(task, chosen_ids) { continue }
    height = if task.place is :bench { side.bench else continue } else { task.details.height }
    shown.push(Flower { number: side.first_number + i, height, hands: side.hands })
  }

  shown
}

pub view PhaseBadge(phase: Phase) {
  match phase {
    :my_turn => <span class="badge warning">"Waiting for you"</span>
    :their_turn => <span class="badge warning">"Waiting for them"</span>
    :under_way => <span class="badge primary">"Under way"</span>
    :finished => <span class="badge success">"Finished"</span>
    :ended => <span class="badge">"Ended"</span>
  }
}
