// The tabs that choose a river.
import widgets/tabs
import ./keys
import ./play
import ./rules/course { Course }

pub view RiverTabs() {
  <nav on.keydown={keys.keep_arrows(event)}>
    <tabs.Tabs
      id="rivers"
      aria-label="Rivers"
      items={Course.all}
      selected={play.course}
      on.select={play.visit(value)}
    >
      view label(course) { {course.title} }
    </tabs.Tabs>
  </nav>
}
