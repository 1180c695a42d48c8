// The controls beside the board.
import icons { Icon }
import ../foundry
import ../studio
import ../toolbox
import ../wax/brush { Repeat }
import ../wax/design { blank }
import ../wax/outline { Outline }
import ../wax/patterns { Pattern }
import ../wax/stroke { Tool }
import ../wax/thread { Style }

table tool_icon(tool: Tool) -> icons.Drawing {
  :line   => icons.line_squiggle
  :ring   => icons.circle
  :coil   => icons.shell
  :pierce => icons.slice
  :lift   => icons.eraser
}

table repeat_icon(repeat: Repeat) -> icons.Drawing {
  :once     => icons.leaf
  :mirrored => icons.flip_vertical_2
  :four     => icons.clover
  :six      => icons.asterisk
}

pub view WaxPanel() {
  <p class="intro">
    "Draw an ornament in threads of beeswax, on a blank board or over a pattern. After each "
    "stroke, the brush adds the channels that it will take to cast it in bronze."
  </p>
  <Patterns/>
  <Backings/>
  <BrushChoices/>
  <Findings/>
  <div class="actions at-hand">
    <button disabled={not studio.can_undo} on.click={studio.undo_step()}>
      <Icon name={icons.undo_2}/>"Undo"
    </button>
    <button disabled={not studio.can_redo} on.click={studio.redo_step()}>
      <Icon name={icons.redo_2}/>"Redo"
    </button>
    <button class="primary" disabled={studio.threads.is_empty()} on.click={foundry.cast()}>
      <Icon name={icons.flame}/>"Cast it"
    </button>
  </div>
  if foundry.can_return_to_bronze {
    <div class="actions">
      <button on.click={foundry.return_to_bronze()}>
        <Icon name={icons.scissors}/>"Back to the bronze"
      </button>
    </div>
  }
}

view Choices(label: Str, children: view()) {
  <div class="choices" role="group" aria-label={label}>
    <span>{label}</span>
    <div>children()</div>
  </div>
}

view Patterns() {
  <Choices label="Start from">
    <button on.click={studio.replace_design(blank)}>"Blank"</button>
    for pattern in Pattern.all {
      <button on.click={studio.replace_design(pattern.design())}>{pattern.label}</button>
    }
  </Choices>
}

view Backings() {
  live chosen = studio.design.outline()

  <Choices label="Backing">
    <button aria-pressed={@chosen is none} on.click={studio.choose_backing(none)}>"None"</button>
    for outline in Outline.all {
      <button aria-pressed={@chosen == outline} on.click={studio.choose_backing(outline)}>
        {outline.label}
      </button>
    }
  </Choices>
}

view BrushChoices() {
  <Choices label="Tool">
    for tool in Tool.all {
      <button
        aria-pressed={toolbox.tool == tool}
        disabled={not studio.can_use(tool)}
        on.click={studio.choose_tool(tool)}
      >
        <Icon name={tool_icon(tool)}/>{tool.label}
      </button>
    }
  </Choices>
  <Choices label="Thread">
    for style in Style.all {
      <button aria-pressed={toolbox.style == style} on.click={toolbox.choose_style(style)}>
        <span class="swatch swatch-{style.name}"></span>{style.label}
      </button>
    }
  </Choices>
  <Choices label="Repeat">
    for repeat in Repeat.all {
      <button aria-pressed={toolbox.repeat == repeat} on.click={toolbox.choose_repeat(repeat)}>
        <Icon name={repeat_icon(repeat)}/>{repeat.label}
      </button>
    }
  </Choices>
  <small class="hint">{toolbox.tool.hint}</small>
}

view Findings() {
  live pieces = studio.mold.count_pieces()

  <ul class="findings planned" aria-live="polite">
    <li class="feed">
      <strong>{studio.mold.count(:feed).with_noun("feed", "feeds")}</strong>
      <span>"for wax that bronze couldn’t reach"</span>
    </li>
    <li class="vent">
      <strong>{studio.mold.count(:vent).with_noun("vent", "vents")}</strong>
      <span>"for high pockets that would trap air"</span>
    </li>
    <li>
      <strong>{@pieces.with_noun("piece", "pieces")}</strong>
      <span>
        if @pieces <= 1 {
          "once everything is clipped"
        } else if studio.design.backing is none {
          "Join them in wax, or add a backing."
        } else {
          "Join them in wax, or mend a cut."
        }
      </span>
    </li>
  </ul>
}
