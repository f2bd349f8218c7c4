// A few words on what's going on, and the keys.
import widgets/dialog { Dialog }
import widgets/shortcuts
import ./controls

pub view About() {
  <Dialog class="about" aria-label="About" on.close={controls.run(:help)}>
    <h2 tabindex="-1" autofocus>"Why is the short line so long?"</h2>
    <p>
      "A visitor can't see the lines. It only has a sign, whose bars show each line as it was when the last dove left that wing. The blue bars across the lanes are where the glowing sign believes each line ends. Everyone reads the same old news, and they all arrive together."
    </p>
    <ul>
      <li class="habit-trust">
        <b>"Trusters"</b>" go to the counter that the sign names, and stampede."
      </li>
      <li class="habit-compare">
        <b>"Comparers"</b>" look up two counters at random and take the shorter, and spread out."
      </li>
      <li class="habit-follow">
        <b>"Followers"</b>" go wherever the last reader went, in processions."
      </li>
    </ul>
    <p>
      "The carpets wear through to each habit's color where it has stood in line. The longer it waited, the thicker the threads, and the farther they reach from the desk."
    </p>
    <p>
      "Try taking down all but one sign, so that followers have comparers to follow. Or put one up beside the fountain, and watch the crowd change its mind."
    </p>
    <shortcuts.Sheet commands={controls.commands}/>
    <p>
      "While the palace has the focus, the arrows move a cross, Enter or Space uses the tool there, and Shift with an arrow drags it. + and - zoom, and 0 shows the whole palace."
    </p>
    <button on.click={controls.run(:help)}>"Close"</button>
  </Dialog>
}
