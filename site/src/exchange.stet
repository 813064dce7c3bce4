// The pieces that show a trade, whether it's suggested, offered or agreed.
import avatar { Avatar }
import icons { Icon }
import ../../share/minutes { duration }
import ../../share/task { Task, total_minutes }
import ../../src/partners { Exchange, Neighbor }
import ./wall { Hands }

pub view NeighborHeading(neighbor: Neighbor) {
  <div class="neighbor">
    <Avatar name={neighbor.name}/>
    <div>
      <h3>{neighbor.name}</h3>
      <small class="muted">
        if not neighbor.neighborhood.is_blank() { "{neighbor.neighborhood} · " }
        "Works at {neighbor.reach.describe()}"
      </small>
    </div>
    if neighbor.entrance is :step_free {
      <span class="badge success"><Icon name={icons.accessibility}/>"Step-free"</span>
    } else {
      <span class="badge">"Has steps"</span>
    }
  </div>
}

// One person's half of a trade, with its total.
pub view Side(hands: Hands, name: Str, tasks: List<Task>, children: view()) {
  <div class="side-of-trade {hands.name}">
    <p class="side-heading">
      <span>
        if hands is :mine { "You do for {name}" } else { "{name} does for you" }
      </span>
      <span class="total">{duration(total_minutes(tasks))}</span>
    </p>
    children()
  </div>
}

// Both halves, with a line for each job.
pub view ExchangeSummary(exchange: Exchange, name: Str) {
  <Side hands={:mine} name={name} tasks={exchange.mine}><TaskLines tasks={exchange.mine}/></Side>
  <Side hands={:theirs} name={name} tasks={exchange.theirs}>
    <TaskLines tasks={exchange.theirs}/>
  </Side>
}

view TaskLines(tasks: List<Task>) {
  <ul class="task-lines">
    for task in tasks {
      <li>
        <span>{task.details.title}</span>
        <small>"{task.details.height} cm · {duration(task.details.minutes)}"</small>
      </li>
    }
  </ul>
}
