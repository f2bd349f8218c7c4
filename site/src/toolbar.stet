// The bar along the bottom of the page.
import icons { Icon }
import ./hand
import ./tools { Tool }

pub view Toolbar() {
  <footer class="toolbar">
    <p class="hint">{tools.hint(hand.tool)}</p>
    <div class="tools" role="group" aria-label="Tools">
      for tool in Tool.all {
        <button
          class="ghost habit-{tool.name}"
          aria-pressed={hand.tool == tool}
          on.click={hand.pick_up(tool)}
        >
          <Icon name={tools.icon(tool)}/>
          {tool.label}
        </button>
      }
    </div>
  </footer>
}
