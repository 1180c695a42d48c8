// The controls beside the board.
import ../studio
import ../wax/patterns { Pattern }

pub view WaxPanel() {
  <Patterns/>
  <Findings/>
}

view Patterns() {
  <div class="choices" role="group" aria-label="Start from">
    <span>"Start from"</span>
    <div>
      <button on.click={studio.replace_design([])}>"Blank"</button>
      for pattern in Pattern.all {
        <button on.click={studio.replace_design(pattern.threads())}>{pattern.label}</button>
      }
    </div>
  </div>
}

view Findings() {
  <ul class="findings" aria-live="polite">
    <li class="feed">
      <strong>{studio.mold.count(:feed).with_noun("feed", "feeds")}</strong>
      <span>"for pieces that bronze from the cup couldn’t reach"</span>
    </li>
    <li class="vent">
      <strong>{studio.mold.count(:vent).with_noun("vent", "vents")}</strong>
      <span>"for high pockets that would trap air"</span>
    </li>
  </ul>
}
