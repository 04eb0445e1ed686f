// A task as every screen shows it.
import icons { Icon }
import ../../share/task_details { TaskDetails }

// `children` are more badges for beside the title.
pub view TaskText(details: TaskDetails, children: view()) {
  <span class="task" class.safety={details.is_safety}>
    <span class="task-title">
      <strong>{details.title}</strong>
      if details.is_safety {
        <span class="badge primary"><Icon name={icons.shield_check}/>"Safety"</span>
      }
      children()
    </span>
    if not details.standard.is_blank() { <small>{details.standard}</small> }
  </span>
}
