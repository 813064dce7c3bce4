// How a job is written in every list.
import ../../share/minutes { duration }
import ../../share/task { Details }

pub view JobText(details: Details, children: view()) {
  <div class="job-text">
    <strong>{details.title}</strong>
    <small class="facts">"{details.height} cm high · {duration(details.minutes)}"</small>
    if not details.notes.is_blank() { <small class="notes">{details.notes}</small> }
    children()
  </div>
}
