import widgets/shortcuts { Command }
import ./bench
import ./foundry
import ./studio
import ./timeline { Step }
import ./views/about { About }
import ./views/board { Board }
import ./views/clipping { ClippingPanel, ClippingScene }
import ./views/pour { PourPanel, PourScene }
import ./views/show { ShowPanel, ShowScene }
import ./views/wax_panel { WaxPanel }

type Shortcut = undo | redo

const commands = [
  Command { id: Shortcut.undo, label: "Undo", keys: "mod+z" },
  Command { id: Shortcut.redo, label: "Redo", keys: "mod+shift+z" },
]

var listener = shortcuts.Listener()

fn use_shortcut(event: KeyEvent) {
  if foundry.step != :wax { return }
  shortcut = @listener.press(event, commands) else return
  match shortcut {
    :undo => studio.undo_step()
    :redo => studio.redo_step()
  }
}

// On a phone, the scene is above the buttons that change it.
task bring_scene_into_view {
  restart on foundry.step == :wax, bench.is_on_show

  Window.scroll("html", 0, 0)
}

view Page() {
  <main class="dark" on.keydown={use_shortcut(event)}>
    <header>
      <p class="eyebrow">"Lost-wax casting in Benin City"</p>
      <h1>"Wax Lines into Bronze"</h1>
      <Steps/>
    </header>
    <div class="scene"><Scene/></div>
    <section class="panel" tabindex="-1"><Panel/><About/></section>
  </main>
}

view Scene() {
  match bench.job {
    none => <Board/>
    some(job) if foundry.step != :clip => <PourScene job={job}/>
    some(job) if not bench.is_on_show => <ClippingScene job={job}/>
    some(job) => <ShowScene job={job}/>
  }
}

view Panel() {
  match bench.job {
    none => <WaxPanel/>
    some(_) if foundry.step != :clip => <PourPanel/>
    some(job) if not bench.is_on_show => <ClippingPanel job={job}/>
    some(job) => <ShowPanel job={job}/>
  }
}

view Steps() {
  <ol class="steps" aria-label="Steps">
    for step in Step.all {
      is_current = step == foundry.step
      <li
        class.done={Int(step) < Int(foundry.step)}
        aria-current={if is_current { "step" } else { none }}
      >
        {step.label}
      </li>
    }
  </ol>
}
