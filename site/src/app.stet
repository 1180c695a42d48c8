import widgets/shortcuts { Command }
import ./foundry
import ./studio
import ./timeline { Step }
import ./views/about { About }
import ./views/board { Board }
import ./views/clipping { ClippingPanel, ClippingScene }
import ./views/pour { PourPanel, PourScene }
import ./views/show { ShowPanel, ShowScene }
import ./views/wax_panel { WaxPanel }

type Shortcut = undo | redo

const commands = [
  Command { id: Shortcut.undo, label: "Undo", keys: "mod+z" },
  Command { id: Shortcut.redo, label: "Redo", keys: "mod+shift+z" },
]

var listener = shortcuts.Listener()

fn use_shortcut(event: KeyEvent) {
  if foundry.screen is not :board(_) { return }
  shortcut = @listener.press(event, commands) else return
  match shortcut {
    :undo => studio.undo_step()
    :redo => studio.redo_step()
  }
}

// On a phone, the scene is above the buttons that change it.
task bring_scene_into_view {
  restart on foundry.screen is :board(_), foundry.screen is :show(_)

  Window.scroll("html", 0, 0)
}

view Page() {
  <main class="dark" on.keydown={use_shortcut(event)}>
    <header>
      <p class="eyebrow">"Lost-wax casting in Benin City"</p>
      <h1>"Wax Lines into Bronze"</h1>
      <Steps/>
    </header>
    <div class="scene"><Scene/></div>
    <section class="panel" tabindex="-1"><Panel/><About/></section>
  </main>
}

view Scene() {
  match foundry.screen {
    :board(_) => <Board/>
    :pour(job) => <PourScene job={job}/>
    :clippers(job, has_refused) => <ClippingScene job={job} has_refused={has_refused}/>
    :show(job) => <ShowScene job={job}/>
  }
}

view Panel() {
  match foundry.screen {
    :board(_) => <WaxPanel/>
    :pour(_) => <PourPanel/>
    :clippers(job, _) => <ClippingPanel job={job}/>
    :show(job) => <ShowPanel job={job}/>
  }
}

view Steps() {
  <ol class="steps" aria-label="Steps">
    for step in Step.all {
      is_current = step == foundry.step
      <li
        class.done={Int(step) < Int(foundry.step)}
        aria-current={if is_current { "step" } else { none }}
      >
        {step.label}
      </li>
    }
  </ol>
}
